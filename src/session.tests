// The tests that type lines are in play/.
import ./council { Mark }
import ./day { Service }
import ./fire { Fire }

test "each kind of news is enough to stop a run of days" {
  var state = Game.new(1)
  quiet = day.run(edit state)
  expect not needs_attention(Report { ..quiet, marks: [Mark { reason: "", points: -2 }] }, state)

  eventful = each(
    Report { ..quiet, marks: [Mark { reason: "", points: -3 }] },
    Report { ..quiet, opened: :vista },
    Report { ..quiet, fire: Fire { blaze: :kitchen, street: :pond, start: 0 } },
    Report { ..quiet, service: [Service { dry: Set.of([1]) }] },
  )
  expect needs_attention(eventful, state)
}
