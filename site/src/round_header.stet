// A round's title, and how far it has got.
import icons { Icon }
import ../../share/round { Round, Stage }

const steps: List<Text> = ["Collect questions", "Vote", "Publish the top ten"]

table steps_done(stage: Stage) -> Int {
  :collecting   => 0
  :voting(_)    => 1
  :closed       => 2
  :published(_) => 3
  :canceled     => 0
}

pub view RoundHeader(round: Round) {
  live done = steps_done(round.stage)

  <div class="round-header">
    <h1>{round.details.title}</h1>
    if not round.details.introduction.is_blank() {
      <p class="lead">{round.details.introduction}</p>
    }
    <ol class="steps" aria-label="Stages">
      for i, step in steps key i {
        <li class.done={i < @done} aria-current={if i == @done { "step" }}>
          <span class="step-mark" aria-hidden="true">
            if i < @done { <Icon name={icons.check}/> } else { "{i + 1}" }
          </span>
          <span>{step}</span>
        </li>
      }
    </ol>
  </div>
}
