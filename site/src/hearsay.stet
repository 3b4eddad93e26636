import ./rules/gossip { Rumor }

pub view Hearsay(rumor: Rumor) {
  <blockquote>
    <p><q>{rumor.words}</q> " " <cite>"— {rumor.speaker}"</cite></p>
    <p class="hint">{rumor.moral}</p>
  </blockquote>
}
