// Drawn trips, in fixed and in drawn seasons, have to be answered as the slow model says.
import server/scenarios
import ../drawn { DrawnSeason, DrawnSizes, Step, model_after, sized_season, tight_season }
import ../model { Model }
import ./helpers/tool { answers, with_tool }

with scenarios

fn check_against(expected: Model) {
  with_tool(expected.rules_text(), () => {
    expected.expect_answers(answers(expected.typed()))
    expected.expect_ledger(answers("ledger"))
  })
}

test "any trip is answered as the model says" (steps: List<Step>) {
  check_against(model_after(tight_season(), steps))
}

test "any trip in any season is answered as the model says" (
  drawn: DrawnSeason,
  steps: List<Step>,
) {
  check_against(model_after(drawn.regulations(), steps))
}

test "any trip under size limits is answered as the model says" (steps: List<Step>) {
  check_against(model_after(sized_season(), steps))
}

test "any trip under any size limits is answered as the model says" (
  drawn: DrawnSeason,
  sizes: DrawnSizes,
  steps: List<Step>,
) {
  check_against(model_after(sizes.added_to(drawn.regulations()), steps))
}
