// A response drawn as a sheet of paper. The draft and the released copy share their views, so
// what's previewed looks like what's sent.
import icons { Icon }
import locale
import ../../share/answers { Answer }
import ../../src/letterhead
import ../../src/request { Inquiry }
import ../../src/response { DraftLine, Letter }

pub view AnswerText(answer: Answer) {
  <span class="answer" class.silent={answer.is_silent()}>{answer.written()}</span>
}

pub view LetterCopy(id: Str, inquiry: Inquiry, letter: Letter) {
  <article class="paper" aria-label="The response">
    <header>
      <Heading employer={letter.employer}/>
      <p class="stamp released">"Released " <b>{locale.moment_date(letter.released_at)}</b></p>
    </header>
    <Addressing id={id} inquiry={inquiry}/>
    <dl class="lines">
      for line in letter.lines {
        <div><dt>{line.question}</dt><dd><AnswerText answer={line.answer}/></dd></div>
      }
    </dl>
    <footer>
      <p class="signature">
        "Released by {letter.clerk_name} on {locale.date_time(letter.released_at)}."
      </p>
      <SmallPrint/>
    </footer>
  </article>
}

pub view DraftCopy(id: Str, inquiry: Inquiry, lines: List<DraftLine>) {
  live employer = Server.letterhead.employer()

  <article class="paper" aria-label="The draft response">
    <header>
      <Heading employer={@employer else ""}/>
      <p class="stamp">"Draft " <b>"Not sent"</b></p>
    </header>
    <Addressing id={id} inquiry={inquiry}/>
    <dl class="lines">
      for draft in lines key draft.line.topic {
        <div>
          <dt>{draft.line.question}</dt>
          <dd>
            match draft.progress {
              :chosen => <AnswerText answer={draft.line.answer}/>
              :undecided => <span class="badge">"Not chosen yet"</span>
              :canceled => <span class="badge warning">"Canceled, to be chosen again"</span>
            }
          </dd>
        </div>
      }
    </dl>
    <footer><SmallPrint/></footer>
  </article>
}

view Heading(employer: Str) {
  <div><p class="employer">{employer}</p><h2>"Employment verification"</h2></div>
}

view Addressing(id: Str, inquiry: Inquiry) {
  <dl class="addressing">
    <dt>"To"</dt>
    <dd>"{inquiry.asker.name}, {inquiry.asker.organization}"</dd>
    <dt>"About"</dt>
    <dd>"{inquiry.employee_name} ({inquiry.employee_email})"</dd>
    <dt>"Ref."</dt>
    <dd>{id}</dd>
  </dl>
}

view SmallPrint() {
  <p>
    "A value equal to a minimum meets it. “No answer” isn't a no, and doesn't say whether this person works here."
  </p>
}

pub view PrintButton() {
  <button class="screen-only" on.click={Window.print()}><Icon name={icons.printer}/>"Print"</button>
}
