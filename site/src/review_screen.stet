// Where an employee previews each answer to a request, and chooses what it says.
import calls
import icons { Icon }
import locale
import time { Date }
import ../../share/answers { Choice }
import ../../share/facts { Topic, written_date }
import ../../src/consent { Option, Preview, Review }
import ../../src/record { Decision }
import ../../src/response { Letter }
import ./badges { EmployeeBadge }
import ./inquiry { InquiryDetails, LookAlikeWarning }
import ./paper { AnswerText, DraftCopy, LetterCopy, PrintButton }
import ./shell { Shell }

view ReviewScreen(id: Text) at "/about-me/{id}" in Shell {
  live review = await Server.consent.review(id)
  live told_before = await Server.consent.told_before(id)
  live asked = @review.inquiry

  <title>"{@asked.asker.organization} asked about you"</title>
  <header class="screen-only">
    <hgroup><h1>"{@asked.asker.organization} asked about you"</h1><p>{@asked.purpose}</p></hgroup>
    if @review.letter is none { <EmployeeBadge review={@review}/> } else { <PrintButton/> }
  </header>
  <InquiryDetails
    id={id}
    inquiry={@asked}
    is_open={@review.status is :open}
    last_reminder={@review.last_reminder}
  />
  if @review.letter is some(letter) {
    <LetterCopy id={id} inquiry={@asked} letter={letter}/>
  } else if @review.status is :open {
    <OpenReview review={@review} told_before={@told_before}/>
  } else {
    <p class="empty">"This request closed without a response, so they were told nothing."</p>
  }
}

view OpenReview(review: Review, told_before: List<Letter>) {
  <div class="beside-paper">
    <div class="stack questions">
      <p class="muted">
        "We've confirmed only their email address. If you weren't expecting this, allow nothing."
      </p>
      <LookAlikeWarning email={review.inquiry.asker.email}/>
      for preview in review.previews {
        <QuestionChoices preview={preview} told_before={told_before}/>
      }
    </div>
    <aside class="stack">
      if review.waits_until is some(start_date) {
        <WaitNotice
          start_date={start_date}
          was_asked={review.previews.any(it => it.topic is :start_date)}
        />
      }
      <DraftCopy id={review.id} inquiry={review.inquiry} lines={review.draft}/>
      <div role="status">
        if review.waits_for is :clerk {
          <p class="alert success">
            "That's all we need from you. You can change your mind until a clerk releases it."
          </p>
        }
      </div>
    </aside>
  </div>
}

view WaitNotice(start_date: Date, was_asked: Bool) {
  <p class="alert warning" role="status">
    "You don't start until {written_date(start_date)}. Before then, an answer about your job title, pay or end date can be released only with your exact start date. "
    if was_asked {
      "Allow that, or this waits until you start."
    } else {
      "They didn't ask for that, so this waits until you start."
    }
  </p>
}

view QuestionChoices(preview: Preview, told_before: List<Letter>) {
  live deciding = calls.deciding_on(preview)
  live is_canceled = preview.decision?.is_canceled == true

  <div class="stack question" role="group" aria-label={preview.topic.label}>
    <h2>{preview.question}</h2>
    if preview.decision is some(decision) and decision.is_canceled {
      <p class="alert warning">
        "{what_happened(decision)} after you chose, which canceled your consent. Please choose again."
      </p>
    }
    <div class="options">
      for option in preview.options {
        <OptionTile
          option={option}
          is_chosen={not @is_canceled and preview.decision?.choice == option.choice}
          aria-label="{preview.topic.label}: {label_of(option.choice)}"
          on.click={await Server.consent.choose(@deciding.seen, option.choice)}
        />
      }
    </div>
    <EarlierAnswers topic={preview.topic} letters={told_before}/>
  </div>
}

fn what_happened(canceled: Decision) -> Text {
  match canceled.cause {
    :fact_changed => "Your {canceled.topic.noun} was changed"
    :end_date_changed if canceled.had_left => "You were recorded as still working here"
    :end_date_changed => "You were recorded as having left"
    :last_day_passed => "Your last day of employment passed"
    :comparison_changed => "The way that we compare job titles was changed"
  }
}

view EarlierAnswers(topic: Topic, letters: List<Letter>) {
  for position, letter in letters key position {
    for line in letter.lines if line.topic == topic and not line.answer.is_silent() {
      <p class="earlier">
        "On {locale.moment_date(letter.released_at)} they were told: {line.question} "
        <strong>{line.answer.written()}</strong>
      </p>
    }
  }
}

view OptionTile(option: Option, is_chosen: Bool, ...button) {
  <button
    class="plain option"
    aria-pressed={is_chosen}
    aria-description="They'd read: {option.answer.written()}"
    ...
  >
    <span class="option-label">
      <Icon name={if is_chosen { icons.circle_check } else { icons.circle }}/>
      {label_of(option.choice)}
    </span>
    <AnswerText answer={option.answer}/>
  </button>
}

table label_of(choice: Choice) -> Str {
  :exact     => "Allow exact value"
  :yes_or_no => "Only yes or no"
  :nothing   => "Allow nothing"
}
