import ./facts { usual_facts }
import ./questions { pay_of_at_least }

test "each choice gives its own answer" {
  question = pay_of_at_least("90,000")
  expect answer(question, usual_facts(), :exact)
    == Answer { value: "$84,000 a year", is_met: false }
  expect answer(question, usual_facts(), :yes_or_no) == Answer { is_met: false }
  expect answer(question, usual_facts(), :nothing).is_silent()
}

test "with no minimum, there's no yes or no" {
  expect choices_for(:start_date(none)) == [:exact, :nothing]
  expect answer(:start_date(none), usual_facts(), :exact) == Answer { value: "June 14, 2021" }
  expect answer(:title(none), usual_facts(), :exact) == Answer { value: "Site Engineer" }
}
