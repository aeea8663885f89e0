// The lesson's title, and what it says to the students.
import ../rules/lesson { Brief, Title, max_brief_length, max_title_length }
import ../state/desk

fn retitle(typed: Str) {
  title = Title.of(typed) else return
  desk.change(it => it.title = copy title, field: "title")
}

fn rebrief(typed: Str) {
  brief = Brief.of(typed) else return
  desk.change(it => it.brief = copy brief, field: "brief")
}

pub view LessonWords() {
  <section>
    <h2>"The Lesson"</h2>
    <label>
      "Title"
      <input value="{desk.current.title}" maxlength={max_title_length} on.input={retitle(value)}/>
    </label>
    <label>
      "A word to the students"
      <textarea
        value="{desk.current.brief}"
        maxlength={max_brief_length}
        on.input={rebrief(value)}
      ></textarea>
    </label>
  </section>
}
