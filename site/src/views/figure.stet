// Draws a clerk, standing on the origin and about 40 units tall.
import ../cast { Clerk }

pub view Figure(clerk: Int, is_alarmed: Bool = false) {
  who = cast.member(clerk)

  <path class="legs" d="M-3.5 -6v5.5h-2.5M3.5 -6v5.5h2.5"/>
  <path
    class="arms"
    stroke={who.coat}
    d={if is_alarmed { "M-6 -18l-5 -4v-8M6 -18l5 -4v-8" } else { "M-6 -19l-3.5 4v6M6 -19l3.5 4v6" }}
  />
  <path fill={who.coat} d="M-8 -5v-11q0 -6 8 -6t8 6v11z"/>
  <text class="initial" y="-8.5">{cast.initial(clerk)}</text>
  <g transform="translate(0 -28.5)">
    <circle r="7.5" fill={who.skin}/>
    <Face is_alarmed={is_alarmed}/>
    <g fill={who.hair}><Features who={who}/></g>
  </g>
}

view Face(is_alarmed: Bool) {
  <circle class="dot" cx="-2.8" cy="0.3" r="0.95"/>
  <circle class="dot" cx="2.8" cy="0.3" r="0.95"/>
  if is_alarmed {
    <ellipse class="dot gasp" cy="4.4" rx="1.6" ry="2"/>
  } else {
    <path class="line" d="M-1.8 4q1.8 1.4 3.6 0"/>
  }
}

// Each clerk has an outline of their own, so that nobody has to tell them apart by color.
view Features(who: Clerk) {
  match who {
    :otto => <path d="M-10 -3h20v-1.8h-3q0 -7 -7 -7t-7 7h-3zM0 1.6q4 0 5.5 2.4q-4 0.6 -5.5 -0.8q-1.5 1.4 -5.5 0.8q1.5 -2.4 5.5 -2.4"/>
    :pia => <path d="M-9 6v-6q0 -9.5 9 -9.5t9 9.5v6h-3.2v-8.6h-11.6v8.6z"/>
    :rosa => {
      for angle in -3..=3 { <circle cy="-7.6" r="3" transform="rotate({angle * 32})"/> }
    }
    :sami => {
      <path
        d="M-7.5 0q1 3.2 7.5 2.4q6.5 0.8 7.5 -2.4q0 9.5 -7.5 9.5t-7.5 -9.5M-3 3.4q3 5 6 0z"
        fill-rule="evenodd"
      />
      <path fill={who.coat} d="M-8 -3q-1 -7 7 -7q7 0 8 4.6l4 2.4z"/>
    }
    :tilda => {
      <circle cy="-9.5" r="3.4"/>
      <path d="M-8 1q-0.5 -9.5 8 -9.5t8 9.5q-2 -5 -8 -6q-6 1 -8 6"/>
      <Spectacles/>
    }
    :ugo => {
      <path d="M-8.4 2q-1 -6 2.6 -7.4l-0.6 7.4zM8.4 2q1 -6 -2.6 -7.4l0.6 7.4z"/>
      <Spectacles/>
    }
    :vera => {
      <path d="M-8.4 -2h2.4v8q-3.6 -1 -2.4 -8M8.4 -2h-2.4v8q3.6 -1 2.4 -8"/>
      <path fill={who.coat} d="M-10.5 -0.6l2.5 -3.4q0 -7.4 8 -7.4t8 7.4l2.5 3.4q-10.5 -3.6 -21 0"/>
      <circle cx="5" cy="-5.4" r="1.9" fill="#f3d27a"/>
    }
    :wim => <path d="M-7.8 0q-2 -7 2 -8l0 -3l3 2l2.4 -3.4l2 3l3.6 -2l0.4 3.4q4 1.6 2.2 8q-1 -4.4 -4 -4.6q-8 2 -10 0.6z"/>
  }
}

view Spectacles() {
  <circle class="line" cx="-2.9" cy="0.3" r="2.5"/>
  <circle class="line" cx="2.9" cy="0.3" r="2.5"/>
}

pub view Portrait(clerk: Int, is_alarmed: Bool = false) {
  <svg class="portrait" viewBox="-13 -42.5 26 26" aria-hidden="true">
    <Figure clerk={clerk} is_alarmed={is_alarmed}/>
  </svg>
}
