// The frame that the loading plan and the answer sheet share.
import ../rules/edition { edition_of }
import ../rules/lesson { Lesson }

pub view Handout(lesson: Lesson, kind: Str, children: view()) {
  <article class="handout">
    <header>
      <h2>{lesson.heading()}</h2>
      <p><b>{kind}</b>" · Edition {edition_of(lesson)}"</p>
    </header>
    children()
  </article>
}
