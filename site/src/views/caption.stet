// The commentary and the score, which are written across the lagoon.
import ../words/commentary
import ../island/cast { Team }
import ../session

pub view Caption() {
  <div class="caption">
    <p class="headline" role="status">{commentary.headline(session.island)}</p>
    <p class="detail">{commentary.detail(session.island)}</p>
    <p class="score">
      for team in Team.all {
        <span class="team-{team.name}">
          "{team.label} {session.island.football.score[Int(team)]}"
        </span>
      }
    </p>
  </div>
}
