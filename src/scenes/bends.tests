// Tests which fittings, corners and wyes a typed route can pass.
import server/scenarios
import ../helpers { header }
import ../main { expect_report }

test "every fitting counts, and cables get room in schedule order" with scenarios {
  trays = """
    segment A from 0,0,3000 to 3000,0,3000 width 300 fill 700
    segment B from 3000,0,3000 to 6000,0,3000 width 300 fill 700
    segment C from 3000,0,3000 to 3000,3000,3000 width 300 fill 700
    fitting T at 3000,0,3000 radius 300
    """
  rows = "W1,A B,20,301\nW2,A C,20,301\nW3,A C,20,300\nW4,A B,25,300\nW5,A B,20,240\n"
  report = """
    W1: rejected: fitting T has radius 300 mm, under the cable's minimum of 301 mm (straight through, A to B)
    W2: rejected: fitting T has radius 300 mm, under the cable's minimum of 301 mm (90° horizontal bend, A to C)
    W3: drawn
    W4: rejected: segment A would hold 805.034 mm², over its rated fill of 700 mm²
    W5: drawn
    """
  expect_report(trays, header + rows, report, exit_code: 1)
}

test "a splice may turn by 0.1° and no more, on a typed route or an open one" with scenarios {
  trays = """
    segment A1 from 0,0,0 to 3000,0,0 width 300 fill 9000
    segment B1 from 3000,0,0 to 6000,5.235,0 width 300 fill 9000
    segment A2 from 0,3000,0 to 3000,3000,0 width 300 fill 9000
    segment B2 from 3000,3000,0 to 6000,3005.236,0 width 300 fill 9000
    """
  rows = """
    W1,A1 B1,20,400
    W2,A1 * B1,20,400
    W3,A2 B2,20,400
    W4,A2 * B2,20,400
    """
  report = """
    W1: drawn
    W2: drawn: A1 B1 (6001 mm)
    W3: rejected: A2 meets B2 at just over 0.1° with no fitting
    W4: rejected: on route A2 B2, A2 meets B2 at just over 0.1° with no fitting
    """
  expect_report(trays, header + rows, report, exit_code: 1)
}

test "no cable crosses the crotch of a wye, in either direction" with scenarios {
  trays = """
    segment A from 0,0,5000 to 6000,0,5000 width 300 fill 9000
    segment B from 6000,0,5000 to 12000,0,5000 width 300 fill 9000
    segment RAMP from 6000,0,5000 to 10000,0,1000 width 300 fill 9000
    fitting Y at 6000,0,5000 radius 600
    """
  rows = """
    W1,A RAMP,40,480
    W2,B RAMP,48,576
    W3,RAMP B,8,48
    W4,A B,48,576
    W5,RAMP A,40,480
    """
  report = """
    W1: drawn
    W2: rejected: the route crosses the crotch of fitting Y (135° elevation change, B to RAMP)
    W3: rejected: the route crosses the crotch of fitting Y (135° elevation change, RAMP to B)
    W4: drawn
    W5: drawn
    """
  expect_report(trays, header + rows, report, exit_code: 1)
}

test "a level wye has a crotch, but an elbow or a wide fork has none" with scenarios {
  trays = """
    segment A from 0,0,4000 to 6000,0,4000 width 300 fill 9000
    segment B from 6000,0,4000 to 12000,0,4000 width 300 fill 9000
    segment C from 6000,0,4000 to 10000,4000,4000 width 300 fill 9000
    fitting Y1 at 6000,0,4000 radius 600
    segment D from 10000,4000,4000 to 4000,4000,4000 width 300 fill 9000
    fitting E1 at 10000,4000,4000 radius 450
    segment L from 12000,0,4000 to 15000,5196,4000 width 300 fill 9000
    segment R from 12000,0,4000 to 15000,-5196,4000 width 300 fill 9000
    fitting Y2 at 12000,0,4000 radius 600
    """
  rows = """
    W1,B C,20,240
    W2,A C D,20,240
    W3,A C D,40,480
    W4,L R,20,240
    W5,A B R,20,240
    """
  report = """
    W1: rejected: the route crosses the crotch of fitting Y1 (135° horizontal bend, B to C)
    W2: drawn
    W3: rejected: fitting E1 has radius 450 mm, under the cable's minimum of 480 mm (135° horizontal bend, C to D)
    W4: drawn
    W5: drawn
    """
  expect_report(trays, header + rows, report, exit_code: 1)
}

test "a crotch begins just over 100°" with scenarios {
  trays = """
    segment A1 from 0,0,4000 to 6000,0,4000 width 300 fill 9000
    segment B1 from 6000,0,4000 to 12000,0,4000 width 300 fill 9000
    segment C1 from 6000,0,4000 to 7763,10000,4000 width 300 fill 9000
    fitting T1 at 6000,0,4000 radius 600
    segment A2 from 0,15000,4000 to 6000,15000,4000 width 300 fill 9000
    segment B2 from 6000,15000,4000 to 12000,15000,4000 width 300 fill 9000
    segment C2 from 6000,15000,4000 to 7764,25000,4000 width 300 fill 9000
    fitting T2 at 6000,15000,4000 radius 600
    segment A3 from 0,30000,4000 to 6000,30000,4000 width 300 fill 9000
    segment B3 from 6000,30000,4000 to 12000,30000,4000 width 300 fill 9000
    segment C3 from 6000,30000,4000 to 7781,40000,4000 width 300 fill 9000
    fitting T3 at 6000,30000,4000 radius 600
    """
  rows = """
    W1,B1 C1,20,240
    W2,B2 C2,20,240
    W3,B3 C3,20,240
    W4,A3 C3,20,240
    W5,B1 C1,56,672
    """
  report = """
    W1: drawn
    W2: rejected: the route crosses the crotch of fitting T2 (just over 100° horizontal bend, B2 to C2)
    W3: rejected: the route crosses the crotch of fitting T3 (100.1° horizontal bend, B3 to C3)
    W4: drawn
    W5: rejected: fitting T1 has radius 600 mm, under the cable's minimum of 672 mm (100° horizontal bend, B1 to C1)
    """
  expect_report(trays, header + rows, report, exit_code: 1)
}

test "the first fault is named, and a crotch comes before its fitting's radius" with scenarios {
  trays = """
    segment A from 0,0,5000 to 6000,0,5000 width 300 fill 9000
    segment B from 6000,0,5000 to 12000,0,5000 width 300 fill 9000
    segment RAMP from 6000,0,5000 to 9000,0,2000 width 300 fill 400
    fitting Y at 6000,0,5000 radius 450
    segment UP from 12000,0,5000 to 12000,0,8000 width 300 fill 9000
    fitting F1 at 12000,0,5000 radius 600
    segment LOW from 9000,0,2000 to 13000,0,2000 width 300 fill 9000
    fitting F2 at 9000,0,2000 radius 300
    """
  rows = """
    W1,UP B RAMP,56,672
    W2,UP B RAMP,40,480
    W3,B RAMP LOW,20,400
    W4,B RAMP,20,240
    W5,A RAMP LOW,20,240
    W6,LOW RAMP B,20,400
    W7,A RAMP B,8,48
    W8,B RAMP,20,240
    """
  report = """
    W1: rejected: fitting F1 has radius 600 mm, under the cable's minimum of 672 mm (90° elevation change, UP to B)
    W2: rejected: the route crosses the crotch of fitting Y (135° elevation change, B to RAMP)
    W3: rejected: the route crosses the crotch of fitting Y (135° elevation change, B to RAMP)
    W4: rejected: the route crosses the crotch of fitting Y (135° elevation change, B to RAMP)
    W5: drawn
    W6: rejected: fitting F2 has radius 300 mm, under the cable's minimum of 400 mm (45° elevation change, LOW to RAMP)
    W7: rejected: the route doubles back from RAMP to B
    W8: rejected: the route crosses the crotch of fitting Y (135° elevation change, B to RAMP)
    """
  expect_report(trays, header + rows, report, exit_code: 1)
}

test "a sharp turn is no crotch unless both segments have a way on through a fitting"
    with scenarios {
  trays = """
    segment A from 0,0,4000 to 8000,0,4000 width 300 fill 9000
    segment B from 8000,0,4000 to 2000,3000,4000 width 300 fill 9000
    segment C from 8000,0,4000 to 7500,8000,4000 width 300 fill 9000
    fitting F at 8000,0,4000 radius 300
    segment P from 0,-9000,4000 to 6000,-9000,4000 width 300 fill 9000
    segment Q from 6000,-9000,4000 to 12000,-9000,4000 width 300 fill 9000
    segment R from 6000,-9000,4000 to 10000,-5000,4000 width 300 fill 9000
    """
  rows = """
    W1,A B,20,240
    W2,B C,20,240
    W3,A B,30,360
    W4,Q R,20,240
    W5,P Q,20,240
    """
  report = """
    W1: drawn
    W2: drawn
    W3: rejected: fitting F has radius 300 mm, under the cable's minimum of 360 mm (153.4° horizontal bend, A to B)
    W4: rejected: Q meets R at 135° with no fitting
    W5: drawn
    """
  expect_report(trays, header + rows, report, exit_code: 1)
}

test "a side branch makes a sharp elbow a crotch" with scenarios {
  trays = """
    # Two like elbows. The second has a side branch.
    segment A1 from 0,0,3000 to 6000,0,3000 width 300 fill 9000
    segment RAMP1 from 6000,0,3000 to 3000,0,0 width 300 fill 9000
    fitting E1 at 6000,0,3000 radius 600
    segment A2 from 0,9000,3000 to 6000,9000,3000 width 300 fill 9000
    segment RAMP2 from 6000,9000,3000 to 3000,9000,0 width 300 fill 9000
    segment N from 6000,9000,3000 to 6000,12000,3000 width 300 fill 9000
    fitting E2 at 6000,9000,3000 radius 600
    """
  rows = """
    W1,A1 RAMP1,20,400
    W2,A2 RAMP2,20,400
    W3,N * RAMP2,20,400
    W4,,20,400
    """
  report = """
    W1: drawn
    W2: rejected: the route crosses the crotch of fitting E2 (135° elevation change, A2 to RAMP2)
    W3: drawn: N RAMP2 (7243 mm)
    W4: rejected: it has no route
    """
  expect_report(trays, header + rows, report, exit_code: 1)
}
