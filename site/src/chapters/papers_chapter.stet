// Chapter V, with the loading plan and the answer sheet. Only the one that's shown is printed, so
// that the answers never come out of the printer among the students' copies.
import icons { Icon }
import ../print/answer_sheet { AnswerSheet }
import ../print/loading_plan { LoadingPlan }
import ../state/desk
import ../state/press
import ./lesson_words { LessonWords }
import ./model_chapter { PaperChoice }

table Document | label: Str {
  plan         | "Loading plan"
  answers      | "Answer sheet"
}

pub view PapersChapter() {
  var shown = Document.plan

  <div class="spread paper-{press.setup.paper.name}">
    <div class="margin">
      <section>
        <h2>"For the Class"</h2>
        <div class="choices" role="group" aria-label="Document">
          for document in Document.all {
            <button aria-pressed={document == @shown} on.click={@shown = document}>
              {document.label}
            </button>
          }
        </div>
        <PaperChoice/>
        <button class="primary" on.click={Window.print()}>
          <Icon name={icons.printer}/>"Print the {@shown.label.lower_ascii()}"
        </button>
        <p class="hint">
          "The card, the plan and the answers all bear an edition code, which changes with the ship, "
          "her ports or her cargo. Check that they agree."
        </p>
      </section>
      <LessonWords/>
    </div>
    <div class="plates">
      match @shown {
        :plan => <LoadingPlan lesson={desk.current}/>
        :answers => <AnswerSheet lesson={desk.current}/>
      }
    </div>
  </div>
}
