import ./cables { Priority }
import ./fill { Load, Overfill }
import ./helpers { Pick, cable, plant, schedule_of }
import ./routes { Blocked }
import ./tray_file
import ./verdicts { Verdict }

fn verdicts_on(schedule: [Cable]) -> List<Verdict> {
  run(plant(), schedule).outcomes.map(each => each.verdict)
}

test "a segment may be filled exactly, and no further" {
  thick = cable("C D", diameter: 20)
  expect verdicts_on([thick, thick, cable("C D", diameter: 0.001)])
    == [:drawn, :drawn, :overfills(Overfill { segment: "D", needed: 628.321 })]
}

test "a rejected cable takes no room, so a later one may still fit" {
  checked =
    run(plant(), [cable("C D", diameter: 30), cable("C R", 500, 30), cable("C", diameter: 30)])
  expect checked.outcomes.map(each => each.verdict is :drawn) == [false, false, true]
  expect checked.loads == Map.of_pairs([("C", Load { count: 1, area: 706.859 })])
}

test "a tight fitting is named even if a segment before it is full" {
  expect verdicts_on([cable("A B C R", 500, 100)])[0]
    is :blocked(Blocked { step: 3, obstacle: :too_tight(_, _) })
}

test "a cable with no route is rejected" { expect verdicts_on([cable("")]) == [:no_route] }

test "a cable that loops through a segment twice takes twice the room" {
  ring = tray_file.read("""
    segment A from 0,0,0 to 9,0,0 width 9 fill 200
    segment B from 9,0,0 to 0,9,0 width 9 fill 200
    segment C from 0,9,0 to 0,0,0 width 9 fill 200
    fitting F at 0,0,0 radius 100
    fitting G at 9,0,0 radius 100
    fitting H at 0,9,0 radius 100
    """)
  checked = run(ring, [cable("A B C A"), cable("A")])
  expect load_of(checked.loads, "A") == Load { count: 2, area: 157.08 }
  expect checked.outcomes[1].verdict is :overfills(_)
  expect run(ring, [cable("A B C ".repeat(12_000), diameter: 1000)]).outcomes[0].verdict
    is :overfills(_)
}

test "open cables change no verdict on a typed one, whatever their place or priority" (
  picks: List<Pick>,
) {
  schedule = schedule_of(picks)
  expect run(plant(), schedule).outcomes.filter(each => not each.is_open).map(each => each.verdict)
    == verdicts_on(schedule.filter(each => not each.route.has("*")))
}

test "a cable never loses room to a less important one, unless only that one is typed" (
  picks: List<Pick>,
  is_urgent_open: Bool,
) {
  schedule = schedule_of(picks.map(pick => {
    // With so few priorities, many cables are urgent.
    priority: Priority? = Priority.of((pick.priority else 0) % 4)
    Pick { ..pick, is_open: is_urgent_open or (pick.is_open and priority != 1), priority }
  }))

  expect run(plant(), schedule).outcomes.filter(each => each.cable.priority == 1)
    == run(plant(), schedule.filter(each => each.priority == 1)).outcomes
}
