// Tests the route that's found for a star, or the reason that there's none.
import server/scenarios
import ../helpers { header, header_with_priority, narrow_direct_way, two_ways }
import ../main { expect_report }

test "typed routes get room first, and an open one goes around a full segment" with scenarios {
  trays = two_ways
    .replace("12000,0,5000 width 450 fill 9000", "12000,0,5000 width 450 fill 2600")
    .replace(
      "to 6000,6000,5000 width 450 fill 9000\nfitting G2",
      "to 6000,6000,5000 width 450 fill 1300\nfitting G2",
    )
  rows = """
    W1,R * D,40,400
    W2,R * D,40,400
    W3,R * D,40,400
    W4,R * D,10,100
    W5,R M1 M2 M3 D,40,400
    W6,R * D,40,480
    """
  report = """
    W1: drawn: R M1 M2 M3 D (25000 mm)
    W2: drawn: R M1 N1 N2 N3 D (37000 mm)
    W3: rejected: on route R M1 M2 M3 D, segment M2 would hold 3769.914 mm², over its rated fill of 2600 mm²
    W4: drawn: R M1 M2 M3 D (25000 mm)
    W5: drawn
    W6: rejected: on route R M1 N1 N2 N3 D, segment N2 would hold 2513.276 mm², over its rated fill of 1300 mm²
    """
  expect_report(trays, header + rows, report, exit_code: 1)
}

test "a cable with no way is told what to change" with scenarios {
  trays = """
    segment A from 0,0,5000 to 6000,0,5000 width 300 fill 9000
    segment B from 6000,0,5000 to 12000,0,5000 width 300 fill 9000
    segment RAMP from 6000,0,5000 to 10000,0,1000 width 300 fill 9000
    fitting Y at 6000,0,5000 radius 600
    segment C from 12000,0,5000 to 12000,4000,5000 width 300 fill 9000
    segment X from 0,9000,5000 to 6000,9000,5000 width 300 fill 9000
    """
  rows = """
    W1,B * RAMP,20,240
    W2,A * C,20,240
    W3,A * X,20,240
    W4,A * RAMP * B,20,240
    W5,A * Q * P,20,240
    W6,Q *,20,240
    W7,A * * B,20,240
    W8,A C,20,240
    W9,A * RAMP,20,240
    """
  report = """
    W1: rejected: on route B RAMP, the route crosses the crotch of fitting Y (135° elevation change, B to RAMP)
    W2: rejected: on route A B C, B meets C at 90° with no fitting
    W3: rejected: no run of trays matches A * X
    W4: rejected: no run of trays matches A * RAMP * B
    W5: rejected: there is no segment Q
    W6: rejected: a * needs a segment on each side
    W7: rejected: a * needs a segment on each side
    W8: rejected: A doesn't connect to C
    W9: drawn: A RAMP (11657 mm)
    """
  expect_report(trays, header + rows, report, exit_code: 1)
}

test "lengths are rounded up, and a tie goes by the order of the tray file" with scenarios {
  trays = """
    segment IN from 0,0,1000 to 0,0,5000 width 300 fill 9000
    segment S2 from 5999.5,0,5000 to 5999.5,6000,5000 width 300 fill 9000
    segment W from 0,0,5000 to 0,6000,5000 width 300 fill 400
    segment S1 from 0,0,5000 to 5999.5,0,5000 width 300 fill 9000
    segment N1 from 0,6000,5000 to 3000,6000,5000 width 300 fill 9000
    segment N2 from 3000,6000,5000 to 5999.5,6000,5000 width 300 fill 9000
    segment OUT from 5999.5,6000,5000 to 5999.5,6000,1000 width 300 fill 9000
    fitting F1 at 0,0,5000 radius 600
    fitting F2 at 5999.5,0,5000 radius 600
    fitting F3 at 0,6000,5000 radius 600
    fitting F4 at 5999.5,6000,5000 radius 600
    """
  rows = """
    W1,OUT * IN,20,240
    W2,IN * OUT,20,240
    W3,IN * OUT,20,240
    """
  report = """
    W1: drawn: OUT S2 S1 IN (20000 mm)
    W2: drawn: IN W N1 N2 OUT (20000 mm)
    W3: drawn: IN S1 S2 OUT (20000 mm)
    """
  expect_report(trays, header + rows, report, exit_code: 0)
}

test "a route may pass a segment again, and is rejected if that overfills it" with scenarios {
  trays = """
    segment A from 0,0,5000 to 6000,0,5000 width 300 fill 1000
    segment B from 6000,0,5000 to 12000,0,5000 width 300 fill 9000
    segment RAMP from 6000,0,5000 to 10000,0,1000 width 300 fill 9000
    fitting Y at 6000,0,5000 radius 600
    fitting T at 0,0,5000 radius 600
    segment L1 from 0,0,5000 to 0,4000,5000 width 300 fill 9000
    fitting E1 at 0,4000,5000 radius 600
    segment L2 from 0,4000,5000 to -4000,4000,5000 width 300 fill 9000
    fitting E2 at -4000,4000,5000 radius 600
    segment L3 from -4000,4000,5000 to -4000,0,5000 width 300 fill 9000
    fitting E3 at -4000,0,5000 radius 600
    segment L4 from -4000,0,5000 to 0,0,5000 width 300 fill 9000
    """
  rows = """
    W1,B * RAMP,20,240
    W2,B * RAMP,20,240
    W3,A * RAMP,20,240
    """
  report = """
    W1: drawn: B A L1 L2 L3 L4 A RAMP (39657 mm)
    W2: rejected: on route B A L1 L2 L3 L4 A RAMP, segment A would hold 1256.64 mm², over its rated fill of 1000 mm²
    W3: drawn: A RAMP (11657 mm)
    """
  expect_report(trays, header + rows, report, exit_code: 1)
}

test "inside a longer route, a * between two of the same id may be a loop" with scenarios {
  rows = "W1,R M1 * M1 R,20,240,3\nW2,R M1 * M1 M2,20,240,3\n"
  report = "W1: drawn: R M1 M2 M3 N3 N2 N1 M1 R (54400 mm)\nW2: drawn: R M1 M2 (15200 mm)"
  expect_report(narrow_direct_way, header_with_priority + rows, report, exit_code: 0)
}
