// The lessons, which are ticked off as the class does them.
import icons { Icon }
import widgets/toasts
import ../game
import ../rules/lessons { Lesson }

live newly_done = Lesson.all.first_where(
  lesson => not game.learned.has(lesson) and lesson.is_done(game.world, game.survey, game.waybill)
)

task tick_off {
  restart on @newly_done

  lesson = @newly_done else return
  game.learn(lesson)
  toasts.show("Lesson done. {lesson.history()}", kind: :success, duration: 12s)
}

pub view Syllabus() {
  <section class="lessons" aria-label="Lessons">
    <h2>"Lessons " <small>"{game.learned.size} of {Lesson.all.size}"</small></h2>
    for lesson in Lesson.all key lesson.name {
      if game.learned.has(lesson) {
        <details name="lesson">
          <summary><Icon name={icons.circle_check}/>{lesson.assignment}</summary>
          <p>{lesson.history()}</p>
        </details>
      } else {
        <p class="to-do"><Icon name={icons.circle}/>{lesson.assignment}</p>
      }
    }
  </section>
}
