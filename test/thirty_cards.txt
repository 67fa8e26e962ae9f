# The overpaid hands that share no card hold 27 of these 30 cards.
places: P0, P1, P2, P3, P4, P5, P6, P7, P8, P9, P10, P11, P12, P13, P14, P15, P16, P17, P18, P19, P20, P21, P22, P23, P24, P25, P26, P27, P28, P29, P30, P31, P32, P33, P34, P35, P36, P37, P38, P39, P40, P41, P42, P43, P44, P45, P46, P47
segment S0: P0, P2, 3
segment S1: P0, P16, 3
segment S2: P0, P27, 4
segment S3: P1, P12, 4
segment S4: P1, P37, 3
segment S5: P1, P41, 3
segment S6: P1, P45, 2
segment S7: P2, P7, 4
segment S8: P2, P8, 3
segment S9: P2, P16, 1
segment S10: P2, P17, 2
segment S11: P2, P27, 2
segment S12: P3, P5, 3
segment S13: P3, P15, 1
segment S14: P3, P24, 2
segment S15: P3, P42, 2
segment S16: P4, P11, 1
segment S17: P4, P24, 2
segment S18: P4, P40, 2
segment S19: P4, P42, 3
segment S20: P5, P9, 3
segment S21: P5, P15, 2
segment S22: P5, P28, 1
segment S23: P5, P29, 5
segment S24: P5, P43, 2
segment S25: P6, P9, 2
segment S26: P6, P11, 3
segment S27: P6, P20, 2
segment S28: P7, P17, 3
segment S29: P7, P23, 3
segment S30: P7, P40, 4
segment S31: P8, P22, 2
segment S32: P8, P27, 2
segment S33: P9, P13, 2
segment S34: P9, P39, 4
segment S35: P9, P43, 2
segment S36: P10, P14, 3
segment S37: P10, P18, 2
segment S38: P10, P21, 3
segment S39: P10, P30, 3
segment S40: P10, P32, 4
segment S41: P11, P20, 1
segment S42: P11, P32, 2
segment S43: P11, P42, 3
segment S44: P12, P13, 2
segment S45: P12, P39, 3
segment S46: P12, P45, 3
segment S47: P13, P25, 4
segment S48: P13, P39, 1
segment S49: P13, P45, 4
segment S50: P14, P18, 3
segment S51: P14, P21, 2
segment S52: P14, P23, 1
segment S53: P15, P28, 2
segment S54: P15, P29, 1
segment S55: P15, P38, 2
segment S56: P16, P17, 2
segment S57: P16, P27, 3
segment S58: P17, P40, 2
segment S59: P18, P30, 4
segment S60: P19, P22, 4
segment S61: P19, P26, 2
segment S62: P19, P29, 5
segment S63: P19, P38, 3
segment S64: P20, P32, 3
segment S65: P21, P23, 2
segment S66: P21, P32, 2
segment S67: P21, P40, 2
segment S68: P22, P24, 3
segment S69: P22, P26, 3
segment S70: P23, P40, 3
segment S71: P24, P42, 4
segment S72: P25, P31, 4
segment S73: P25, P41, 1
segment S74: P25, P47, 2
segment S75: P26, P38, 3
segment S76: P28, P29, 3
segment S77: P28, P43, 2
segment S78: P29, P38, 2
segment S79: P30, P34, 3
segment S80: P30, P35, 4
segment S81: P31, P33, 2
segment S82: P31, P34, 3
segment S83: P31, P41, 3
segment S84: P31, P44, 3
segment S85: P31, P46, 2
segment S86: P31, P47, 4
segment S87: P33, P37, 2
segment S88: P33, P41, 1
segment S89: P33, P44, 2
segment S90: P34, P35, 4
segment S91: P34, P36, 3
segment S92: P34, P46, 2
segment S93: P34, P47, 4
segment S94: P35, P36, 4
segment S95: P35, P46, 5
segment S96: P36, P44, 3
segment S97: P36, P46, 1
segment S98: P37, P41, 2
segment S99: P37, P45, 5
segment S100: P39, P43, 2
segment S101: P41, P47, 3
segment S102: P44, P46, 1
card C0: P43, P41
card C1: P8, P18
card C2: P14, P45, P42
card C3: P28, P11, P33
card C4: P7, P9, P34
card C5: P6, P21, P33
card C6: P45, P32
card C7: P10, P29, P45
card C8: P25, P22
card C9: P29, P28
card C10: P38, P24
card C11: P25, P32
card C12: P30, P17
card C13: P16, P45, P46
card C14: P45, P41, P30
card C15: P35, P21, P45
card C16: P46, P14
card C17: P25, P42
card C18: P40, P0, P20
card C19: P33, P45, P29
card C20: P6, P1
card C21: P13, P46, P36
card C22: P13, P6, P24
card C23: P17, P47
card C24: P31, P39
card C25: P0, P39
card C26: P30, P16, P32
card C27: P29, P45
card C28: P4, P22
card C29: P31, P34
reward C0: 7
reward C1: 14
reward C2: 13
reward C3: 10
reward C4: 13
reward C5: 9
reward C6: 8
reward C7: 13
reward C8: 10
reward C9: 8
reward C10: 9
reward C11: 7
reward C12: 10
reward C13: 14
reward C14: 11
reward C15: 15
reward C16: 10
reward C17: 8
reward C18: 12
reward C19: 12
reward C20: 8
reward C21: 9
reward C22: 7
reward C23: 9
reward C24: 8
reward C25: 12
reward C26: 13
reward C27: 10
reward C28: 9
reward C29: 8
