// The customers, who are inked to match Morag. They're beside the stall, so they're drawn in SVG.
import ../show { Customer }
import ./pen { ink }

// Five skins, six coats and seven heads come round at different rates, so no two customers in a
// show are alike.
const skins: List<Literal> = ["#f2bf98", "#8d5a3b", "#fbd9bd", "#c68a5b", "#e0a878"]
const coats: List<Literal> = ["#e8604c", "#3f9150", "#7a5aa6", "#f7c92e", "#58b7e0", "#d9709c"]

// `hair` goes behind the face, and `top` over it. `extra` is a beard or a pair of glasses.
table Head | color: Literal | hair: Str                              | top: Str | extra: Str {
  bun      | "#dfe5e8"      | "M-20-58a20 20 0 1 1 40 0Z"            | "M-46 0Q-52-58 0-58T46 0Q36-30 0-36Q-36-30-46 0Z" | "M-31 0a15 15 0 0 0 30 0a15 15 0 0 0-30 0h2a13 13 0 0 1 26 0a13 13 0 0 1-26 0ZM1 0a15 15 0 0 0 30 0a15 15 0 0 0-30 0h2a13 13 0 0 1 26 0a13 13 0 0 1-26 0Z"
  curls    | "#3a2a26"      | "M-40 30Q-66 20-56-4Q-68-34-44-46Q-36-74-10-68Q16-80 32-58Q62-54 56-22Q68-2 54 14Q52 28 40 30Z" | "M-42-16Q-40-50 0-50T42-16Q30-36 16-30Q0-42-14-30Q-30-36-42-16Z" | ""
  flat_cap | "#8a5a36"      | ""                                     | "M-46-22Q-54-62 4-60Q48-58 46-32L60-22Q0-34-46-22Z" | "M0 21Q-16 14-26 28Q-10 30 0 25Q10 30 26 28Q16 14 0 21Z"
  bob      | "#f0c75e"      | "M-54 44Q-64-58 0-58T54 44Z"           | "M-45-8Q-46-54 0-54T45-8Q30-20 22-36Q-6-18-45-8Z" | ""
  whiskers | "#c9ced1"      | "M-40-26Q-62-18-52 14H52Q62-18 40-26Z" | ""       | "M-44 8Q-48 70 0 72Q48 70 44 8Q34 48 0 50Q-34 48-44 8Z"
  headwrap | "#2f9c95"      | "M-50 60Q-66-60 0-62Q66-60 50 60Q0 84-50 60Z" | "M-46-4Q-48-54 0-54T46-4Q34-32 0-38Q-34-32-46-4Z" | ""
  spikes   | "#d9632b"      | ""                                     | "M-44-8L-52-44L-34-42L-32-68L-14-54L0-76L14-54L32-68L34-42L52-44L44-8Q30-36 0-34Q-30-36-44-8Z" | ""
}

table Mood | cheeks: Literal | brows: Str                         | mouth: Str {
  patient  | "#ee9a8480"     | "M-24-18q8-4 15-1M24-18q-8-4-15-1" | "M-10 33Q0 38 10 33Q0 41-10 33Z"
  pleased  | "#ee9a84"       | "M-25-19q8-9 17-3M25-19q-8-9-17-3" | "M-20 28H20Q17 47 0 47Q-17 47-20 28Z"
  cross    | "#e8604c"       | "M-29-22L-6-8M29-22L6-8"           | "M-16 42Q0 20 16 42Q0 34-16 42Z"
}

pub view Portrait(customer: Customer) {
  live skin = skins[customer.number % skins.size]
  live head = Head.all[customer.number % Head.all.size]
  live mood = match customer.fate {
    :served(_) => Mood.pleased
    :walked_off => Mood.cross
    :waiting | :gone_home => Mood.patient
  }

  <svg
    class="portrait"
    viewBox="-66 -82 132 172"
    role="img"
    aria-label="A {@mood.name} customer"
    stroke={ink}
    stroke-width="3.5"
    stroke-linejoin="round"
    stroke-linecap="round"
  >
    <path
      d="M-62 130V88Q-58 52-20 48H20Q58 52 62 88V130Z"
      fill={coats[customer.number % coats.size]}
    />
    <path d={@head.hair} fill={@head.color}/>
    <ellipse cy="4" rx="44" ry="47" fill={@skin}/>
    <g stroke="none">
      for side in [-1, 1] {
        <circle cx={side * 28} cy="20" r="8" fill={@mood.cheeks}/>
        <ellipse cx={side * 16} rx="9" ry="10" fill="white"/>
        <circle cx={side * 16 + if @mood == :patient { -3 } else { 0 }} r="4.5" fill={ink}/>
      }
      <ellipse cy="15" rx="7" ry="5" fill="#00000026"/>
    </g>
    <path d={@head.top} fill={@head.color}/>
    <path d={@head.extra} fill={@head.color} stroke-width="2"/>
    <path d={@mood.brows} fill="none" stroke-width="4.5"/>
    <path d={@mood.mouth} fill="#8f2b3a"/>
  </svg>
}
