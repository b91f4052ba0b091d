import ../spans { Span }
import ../steps { Ask, Jump }
import ../variables { in_printed_order }

test "following histories gives up, even partway through a test, once it is over its work limit" {
  yes = Span { low: 0, high: 0 }
  either = Step.ask(Ask { answers: Span { low: 0, high: 1 } })
  pairs = List.filled_by(40, step => Test.all([:answer_in(step, yes), :answer_in(step + 40, yes)]))
  steps = List.filled(80, either) + [Step.jump(Jump { when: :at_least(1, pairs), to: 82 }), either]
  expect follow_histories(steps, in_printed_order(steps), work_limit: 1000) is none
}
