// The list of memories that placed the chosen player.
import icons { Icon }
import ../island/cast { Team, name_of, role_of, shirt_of, team_of }
import ../session
import ../testimony { Link }

pub view ChainCard() {
  <section class="says-who" class.has-chosen={session.chosen is not none}>
    <header>
      <h2>"Says who?"</h2>
      <PlayerPicker/>
    </header>
    if session.chosen is some(id) { <Chain id={id}/> } else { <Key/> }
  </section>
}

view PlayerPicker() {
  live chosen = session.chosen.map(id => "{id}") else ""

  // On a phone, a choice moves the card, so the window follows it.
  fn pick(id: Int?) {
    session.choose(id)
    Window.scroll_into_view("player")
  }

  <select id="player" aria-label="Player" value={@chosen} on.change={pick(value.to_int())}>
    <option value="">"Nobody chosen"</option>
    for team in Team.all {
      <optgroup label={team.label}>
        for id in 0..session.choosable if team_of(id) == team {
          <option value="{id}">"{shirt_of(id)} {name_of(id)}"</option>
        }
      </optgroup>
    }
  </select>
}

view Key() {
  <p>"Choose any player on the island to trace the chain of memories that placed them."</p>
  <ul class="key">
    <li class="footprint">"Where someone really stood"</li>
    <li class="first">"How far they recall being from one thing"</li>
    <li class="second">"How far from the other"</li>
    <li class="wish">"A wishful step from where the arcs cross"</li>
  </ul>
  <p class="muted">
    "Pause while the match is being rebuilt, and slide memory or wishing to watch the errors spread."
  </p>
}

view Chain(id: Size) {
  live links =
    session.island.flight.map(flight => testimony.links(flight, session.island.placed, id)) else []

  <p class="summary">
    match session.island.flight?.number {
      none => "{name_of(id)} has nothing to remember until the siren goes."
      some(number)
        if @links.is_empty() => "{name_of(id)} joined after flight {number}, and wasn't placed from memory."
      some(number)
        if @links.size == 1 => "For flight {number}, {name_of(id)} relies on landmarks alone."
      some(
        number
      ) => "For flight {number}, {name_of(id)}'s place hangs on {@links.size} players' memories, latest first."
    }
  </p>
  if @links.any(link => link.moved is not none) {
    <p class="caveat">
      "How far each moved {name_of(id)} needn't add up, since errors can cancel."
    </p>
  }
  <ol class="chain">
    for link in @links { <LinkRow link={link}/> }
  </ol>
}

view LinkRow(link: Link) {
  <li class="team-{team_of(link.id).name}">
    <span class="shirt" aria-hidden="true">{shirt_of(link.id)}</span>
    <p class="who">
      <button class="link" on.click={session.choose(link.id)}>{name_of(link.id)}</button>
      <small>{role_of(link.id).name}</small>
      <b class="outcome">{link.outcome}</b>
    </p>
    <ul class="key">
      <li class="first">{link.first}</li>
      <li class="second">{link.second}</li>
      for note in link.notes { <li class="note">{note}</li> }
    </ul>
    if link.moved is some(moved) {
      <p class="blame">
        <span class="moved">{moved}</span>
        if link.mattered_most {
          <b class="most"><Icon name={icons.star}/>"Mattered most"</b>
        }
      </p>
    }
  </li>
}
