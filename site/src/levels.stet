// The marks that say how thirsty trees are.
import ../../share/thirst_rule { Level }

pub view Dot(level: Level) {
  <span class="dot {level.name}" role="img" aria-label={level.label}></span>
}

pub view Legend() {
  <p class="row footnote" aria-hidden="true">
    for level in Level.all { <span><Dot level={level}/>{level.label}</span> }
  </p>
}
