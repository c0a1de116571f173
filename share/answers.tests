import ./facts { day, ending_on, moment, usual_facts }
import ./questions { pay_of_at_least }

fn march_1() -> Moment { moment("2027-03-01T09:00:00Z") }

test "each choice gives its own answer" {
  question = pay_of_at_least("90,000")
  expect answer(question, usual_facts(), :exact, march_1())
    == Answer { value: "$84,000 a year", is_met: false }
  expect answer(question, usual_facts(), :yes_or_no, march_1()) == Answer { is_met: false }
  expect answer(question, usual_facts(), :nothing, march_1()).is_silent()
}

test "with no minimum, there's no yes or no" {
  expect choices_for(:start_date(none)) == [:exact, :nothing]
  expect answer(:start_date(none), usual_facts(), :exact, march_1())
    == Answer { value: "June 14, 2021" }
  expect answer(:title(none), usual_facts(), :exact, march_1()) == Answer { value: "Site Engineer" }
}

test "only a leaver's title and pay read differently" {
  (question, if_current, if_left) = each<(Question, Text, Text)>(
    (:title(none), "Site Engineer", "Formerly Site Engineer"),
    (:title("site engineer"), "Yes: Site Engineer", "No: Formerly Site Engineer"),
    (:title("Formerly Site Engineer"), "No: Site Engineer", "No: Formerly Site Engineer"),
    (:pay(none), "$84,000 a year", "Formerly $84,000 a year"),
    (pay_of_at_least("0.01"), "Yes: $84,000 a year", "No: Formerly $84,000 a year"),
    (:start_date(day("2021-06-14")), "Yes: June 14, 2021", "Yes: June 14, 2021"),
  )
  expect answer(question, ending_on("2027-03-01"), :exact, march_1()).written() == if_current
  expect answer(question, ending_on("2027-02-28"), :exact, march_1()).written() == if_left
}

test "a leaver's end date is compared as anyone's is" {
  (earliest, expected) = each(("2027-02-28", "Yes"), ("2027-03-01", "No"))
  expect answer(:end_date(day(earliest)), ending_on("2027-02-28"), :exact, march_1()).written()
    == "{expected}: February 28, 2027"
}
