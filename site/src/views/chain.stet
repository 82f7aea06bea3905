// The list of memories that placed the chosen player.
import icons { Icon }
import ../island/cast { Team, name_of, role_of, shirt_of, team_of }
import ../island/flight { Flight }
import ../session
import ../words/testimony { Link }

pub view ChainCard() {
  // On a phone, a choice moves the card, so the window follows it.
  fn pick(id: Int?) {
    session.choose(id)
    Window.scroll_into_view("player")
  }

  <section class="says-who" class.has-chosen={session.chosen is not none}>
    <header>
      <h2>"Says who?"</h2>
      <PlayerPicker
        id="player"
        aria-label="Player"
        players={session.choosable}
        chosen={session.chosen}
        on.choose={pick(value)}
      />
    </header>
    if session.chosen is some(id) {
      <Chain
        flight={session.island.flight}
        placed={session.island.placed}
        id={id}
        on.choose={session.choose(value)}
      />
    } else {
      <Key/>
    }
  </section>
}

pub view PlayerPicker(players: Int, chosen: Size?, on.choose: Int?, ...select) {
  live picked = chosen.map(id => "{id}") else ""

  <select value={@picked} on.change={on.choose(value.to_int())} ...>
    <option value="">"Nobody chosen"</option>
    for team in Team.all {
      <optgroup label={team.label}>
        for id in 0..players if team_of(id) == team {
          <option value="{id}">"{shirt_of(id)} {name_of(id)}"</option>
        }
      </optgroup>
    }
  </select>
}

view Key() {
  <p>"Choose any player on the island to trace the chain of memories that placed them."</p>
  <ul class="key">
    <li class="footprint">"Where someone really stood"</li>
    <li class="first">"How far they recall being from one thing"</li>
    <li class="second">"How far from the other"</li>
    <Steps/>
  </ul>
  <p class="muted">
    "Pause while the match is being rebuilt, and slide memory or wishing to watch the errors spread."
  </p>
}

pub view StepsKey() {
  <ul class="key"><Steps/></ul>
}

view Steps() {
  <li class="wish">"A wishful step from where the arcs cross"</li>
  <li class="wave">"A stray's step, when waved onto the pitch"</li>
}

pub view Chain(flight: Flight?, placed: Size, id: Size, on.choose: Size) {
  live links = flight.map(it => testimony.links(it, placed, id)) else []

  <p class="summary">{testimony.summary(flight, id, @links.size)}</p>
  if @links.any(link => link.moved is not none) {
    <p class="caveat">
      // In a long chain, the mark itself may be far out of sight.
      if @links.first_where(link => link.mattered_most) is some(most) {
        <b>"{name_of(most.id)}'s mistake made the most difference. "</b>
      }
      "The moves needn't add up, since errors can cancel."
    </p>
  }
  <ol class="chain">
    for link in @links { <LinkRow link={link} on.choose={on.choose(link.id)}/> }
  </ol>
}

view LinkRow(link: Link, on.choose) {
  <li class="team-{team_of(link.id).name}">
    <span class="shirt" aria-hidden="true">{shirt_of(link.id)}</span>
    <p class="who">
      <button class="link" on.click={on.choose()}>{name_of(link.id)}</button>
      <small>{role_of(link.id).name}</small>
      <b class="outcome">{link.outcome}</b>
    </p>
    <ul class="key">
      <li class="first">{link.first}</li>
      <li class="second">{link.second}</li>
      for note in link.notes {
        <li class={if note.kind == :wave { "wave" } else { "note" }}>
          {note.text}
        </li>
      }
    </ul>
    if link.moved is some(moved) {
      <p class="blame">
        <span class="moved">{moved}</span>
        if link.mattered_most {
          <b class="most"><Icon name={icons.star}/>"Mattered most"</b>
        }
      </p>
    }
  </li>
}
