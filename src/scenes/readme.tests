// The example in README.md, taken from that page so that it always runs as shown.
import server/scenarios
import ./helpers { edit_term, printed_plan, with_term }

const readme: Str = embed "../../README.md"

test "README.md's example runs as shown" with scenarios {
  blocks = readme.split_text("```text\n")[1..].map(rest => copy rest.cut_text("```").0)
  [term, first_report, marked, second_report] = blocks else panic("the example has four blocks")
  with_term(term, () => {
    expect printed_plan() == first_report
    edit_term(marked.replace(" | taught", "").replace(" | canceled", ""), marked)
    expect printed_plan() == second_report
  })
}
