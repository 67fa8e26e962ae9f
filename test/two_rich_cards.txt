# Two cards pay far more than the rest, so they're in all of the most overpaid hands.
places: P0, P1, P2, P3, P4, P5, P6, P7, P8, P9, P10, P11, P12, P13, P14, P15, P16, P17, P18, P19, P20, P21, P22, P23, P24, P25, P26, P27, P28, P29
segment S0: P0, P1, 2
segment S1: P0, P16, 2
segment S2: P0, P21, 4
segment S3: P0, P27, 1
segment S4: P0, P28, 1
segment S5: P1, P12, 1
segment S6: P1, P27, 1
segment S7: P1, P28, 1
segment S8: P2, P16, 2
segment S9: P2, P17, 2
segment S10: P2, P21, 1
segment S11: P2, P23, 2
segment S12: P3, P7, 1
segment S13: P3, P9, 4
segment S14: P3, P13, 2
segment S15: P3, P24, 2
segment S16: P4, P10, 3
segment S17: P4, P18, 4
segment S18: P4, P19, 3
segment S19: P4, P29, 2
segment S20: P5, P12, 2
segment S21: P5, P14, 1
segment S22: P5, P15, 1
segment S23: P5, P19, 1
segment S24: P6, P8, 3
segment S25: P6, P20, 4
segment S26: P6, P25, 4
segment S27: P7, P9, 2
segment S28: P7, P13, 2
segment S29: P7, P22, 2
segment S30: P7, P24, 2
segment S31: P8, P17, 4
segment S32: P8, P20, 1
segment S33: P8, P23, 4
segment S34: P8, P25, 3
segment S35: P9, P11, 2
segment S36: P9, P22, 4
segment S37: P9, P24, 3
segment S38: P9, P26, 3
segment S39: P10, P18, 2
segment S40: P10, P29, 4
segment S41: P11, P15, 3
segment S42: P11, P22, 3
segment S43: P11, P26, 2
segment S44: P12, P28, 2
segment S45: P13, P22, 2
segment S46: P13, P29, 3
segment S47: P14, P15, 2
segment S48: P14, P19, 3
segment S49: P15, P19, 3
segment S50: P15, P29, 3
segment S51: P16, P17, 4
segment S52: P16, P21, 2
segment S53: P16, P23, 2
segment S54: P16, P27, 3
segment S55: P17, P23, 3
segment S56: P18, P29, 4
segment S57: P19, P29, 3
segment S58: P20, P25, 2
segment S59: P21, P23, 4
segment S60: P22, P26, 4
segment S61: P22, P29, 2
segment S62: P25, P26, 5
segment S63: P27, P28, 3
card C0: P1, P12
card C1: P24, P8
card C2: P27, P5
card C3: P18, P15, P23
card C4: P29, P12, P6
card C5: P6, P29
card C6: P0, P19
card C7: P3, P12, P25
card C8: P28, P7, P17
card C9: P28, P6
card C10: P21, P19
card C11: P26, P28, P17
card C12: P29, P16, P14
card C13: P2, P1
card C14: P15, P17
card C15: P19, P24, P4
card C16: P11, P2
card C17: P9, P26
card C18: P26, P2, P17
card C19: P12, P6, P25
card C20: P12, P7, P24
card C21: P27, P12, P3
card C22: P3, P29
card C23: P16, P13, P27

reward C0: 200
reward C1: 150
reward C2: 60
reward C3: 60
reward C4: 60
reward C5: 60
reward C6: 60
reward C7: 60
reward C8: 60
reward C9: 60
reward C10: 60
reward C11: 60
reward C12: 60
reward C13: 60
reward C14: 60
reward C15: 60
reward C16: 60
reward C17: 60
reward C18: 60
reward C19: 60
reward C20: 60
reward C21: 60
reward C22: 60
reward C23: 60
