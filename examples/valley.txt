# A small game. Lost Cove can only be reached by the ferry.
places: Trailhead, Alder Camp, Bear Hollow, Crossroads, Eagle Ridge
places: Fern Lake, Granite Hut, Summit, Lost Cove

segment Pine Walk: Trailhead, Alder Camp, 2
segment Old Road: Trailhead, Bear Hollow, 4
segment Mill Path: Alder Camp, Crossroads, 2
segment Berry Lane: Bear Hollow, Crossroads, 3
segment Goat Track: Alder Camp, Eagle Ridge, 6
segment Switchbacks: Crossroads, Granite Hut, 3
segment Boardwalk: Crossroads, Fern Lake, 2
segment Marsh Way: Bear Hollow, Fern Lake, 4
segment Skyline: Eagle Ridge, Summit, 4
segment Scree Run: Granite Hut, Eagle Ridge, 2
segment Stone Stair: Granite Hut, Summit, 5
segment Ferry: Fern Lake, Lost Cove, 1

card Peak Bagger: Trailhead, Summit
card Lake Day: Alder Camp, Fern Lake
card Hut to Hut: Bear Hollow, Granite Hut
card Birdwatcher: Eagle Ridge, Fern Lake, Alder Camp
card Castaway: Trailhead, Lost Cove
card High Tour: Eagle Ridge, Granite Hut, Summit
