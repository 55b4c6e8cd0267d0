# A switchroom that feeds a pump bay and a mezzanine. All lengths are in mm.

# Up from the motor control centre, and east along the main run.
segment R1 from 0,0,1800 to 0,0,4500 width 600 fill 12000
fitting F1 at 0,0,4500 radius 900
segment S1 from 0,0,4500 to 5000,0,4500 width 600 fill 12000
fitting F2 at 5000,0,4500 radius 900
segment S2 from 5000,0,4500 to 10000,0,4500 width 600 fill 12000

# A ramp under a duct, and a drop to the compressor.
fitting F3 at 10000,0,4500 radius 900
segment S3 from 10000,0,4500 to 12000,0,3500 width 600 fill 12000
fitting F4 at 12000,0,3500 radius 900
segment S4 from 12000,0,3500 to 16000,0,3500 width 600 fill 12000
fitting F5 at 16000,0,3500 radius 900
segment S5 from 16000,0,3500 to 16000,5000,3500 width 450 fill 9000
fitting F6 at 16000,5000,3500 radius 600
segment D1 from 16000,5000,3500 to 16000,5000,1200 width 450 fill 9000

# North to the riser for the mezzanine.
segment S6 from 5000,0,4500 to 5000,6000,4500 width 450 fill 9000
fitting F7 at 5000,6000,4500 radius 600
segment R2 from 5000,6000,4500 to 5000,6000,8000 width 450 fill 9000
fitting F8 at 5000,6000,8000 radius 300
segment S7 from 5000,6000,8000 to 5000,10000,8000 width 450 fill 9000
fitting F9 at 5000,10000,8000 radius 600
segment S8 from 5000,10000,8000 to 11000,10000,8000 width 300 fill 6000

# South to the pumps, with a drop to each.
segment S9 from 5000,0,4500 to 5000,-5000,4500 width 450 fill 9000
fitting F10 at 5000,-5000,4500 radius 600
segment S10 from 5000,-5000,4500 to 8500,-5000,4500 width 450 fill 9000
fitting F11 at 8500,-5000,4500 radius 450
segment D2 from 8500,-5000,4500 to 8500,-5000,1200 width 300 fill 1500
segment S11 from 8500,-5000,4500 to 12500,-5000,4500 width 300 fill 6000
fitting F12 at 12500,-5000,4500 radius 450
segment D3 from 12500,-5000,4500 to 12500,-5000,1200 width 300 fill 1500
