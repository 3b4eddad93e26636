import ./rules/gossip { Rumor }

pub view Hearsay(rumor: Rumor) {
  <blockquote>
    <p><q>{rumor.words}</q> " — {rumor.speaker}"</p>
    <p class="hint">{rumor.moral}</p>
  </blockquote>
}
