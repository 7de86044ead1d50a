// The geese, the drover and the cart. Each is drawn facing right, with its feet at the origin.
import markup
import ../names { goose_name }
import ../rules/flock { Bird, Cart }
import ../rules/goose { Goose }
import ../rules/measures { weight }
import ./staging { Figure, cart_front, cart_length, figures }

// A bird is named and weighed only once it's bought, when the flock book lists it too.
pub view Party(birds: List<Bird>, cart: Cart, straggler: Int?, is_bought: Bool) {
  live placed = figures(birds)

  <g transform="translate(578 268)"><Drover/></g>
  for figure in @placed {
    <g
      class="bird"
      class.riding={figure.bird.is_riding()}
      style.transform="translate({figure.x}px, {figure.y}px)"
      style.--beat="{-(figure.id * 370 % 2900)}ms"
      data-tip={if is_bought { markup.attribute_text(caption(figure)) } else { none }}
    >
      <GooseFigure goose={figure.bird.goose}/>
    </g>
  }
  <g transform="translate({cart_front} 270)"><DonkeyCart length={cart_length(cart.seats)}/></g>
  if @placed.first_where(figure => figure.id == straggler) is some(last)
      and last.bird.goose.soreness > 0 {
    <NameTag figure={last}/>
  }
}

fn caption(figure: Figure) -> Text {
  goose = figure.bird.goose
  "{goose_name(figure.id)}, {weight(goose.ounces)}, {goose.feet().name}"
}

view NameTag(figure: Figure) {
  <g class="name-tag" transform="translate({figure.x + 10} {figure.y - 64})">
    <path d="M-34-24h68a6 6 0 0 1 6 6v10a6 6 0 0 1-6 6H6l-6 7-6-7h-28a6 6 0 0 1-6-6v-10a6 6 0 0 1 6-6z"/>
    <text y="-8">{goose_name(figure.id)}</text>
  </g>
}

// A goose's belly shows its weight, and its feet are black for as long as their tar lasts.
pub view GooseFigure(goose: Goose) {
  live girth = 0.62 + F64(goose.ounces) / 420.0

  <g
    class="goose {goose.breed.name}"
    class.shod={goose.tar > 0}
    class.footsore={goose.feet() is :sore | :lame}
  >
    <ellipse class="shadow" rx="17" ry="3"/>
    <path class="leg" d="M-3-11V-1h6"/>
    <path class="leg other" d="M3-11V-1h6"/>
    <g class="trunk">
      <g class="head">
        <path
          class="neck"
          d="M5-25C11-30 7-39 9.5-47c1.5-6 11-6 11.5 0 .2 3-3 4-4.5 5-1 7 4 14-1.5 24z"
        />
        <path d="M19.5-50l9 4-9 2z" fill="#ec8a23"/>
        <circle cx="16" cy="-47.5" r="1.1" fill="#221a12"/>
      </g>
      <g transform="translate(6 -18) scale({@girth}) translate(-6 18)">
        <path
          class="body"
          d="M-23-28c9 4 14-3 25-2 9 1 15 5 14 12-1 8-10 11-19 10-10-1-17-9-20-20z"
        />
        <path class="wing" d="M-15-23c8-4 18-4 22 2-4 8-16 7-22-2z"/>
      </g>
    </g>
  </g>
}

view Drover() {
  <ellipse class="shadow" rx="22" ry="3.5"/>
  <path class="limb" d="M-5-32V-2h7" stroke="#4a3524"/>
  <path class="limb other" d="M5-32V-2h7" stroke="#5d4430"/>
  <path
    d="M30 0l3-98c0-12 14-12 13-2"
    fill="none"
    stroke="#6b4a2b"
    stroke-width="3"
    stroke-linecap="round"
  />
  <path d="M33-92l-15 4 15 6z" fill="#b8402e"/>
  <path d="M-9-74h17l9 46h-35z" fill="#54728c"/>
  <path
    d="M2-67l13 14 15-5"
    fill="none"
    stroke="#466079"
    stroke-width="7"
    stroke-linecap="round"
    stroke-linejoin="round"
  />
  <circle cx="31" cy="-58" r="4" fill="#e6b48c"/>
  <circle cx="1" cy="-83" r="9" fill="#e6b48c"/>
  <circle cx="6" cy="-84" r="1.1" fill="#221a12"/>
  <path d="M-9-76h18l-4 9z" fill="#b8402e"/>
  <path
    d="M-17-87q18-6 36 0l-9-4c0-12-18-12-18 0z"
    fill="#3f2f22"
    stroke="#3f2f22"
    stroke-width="2"
    stroke-linejoin="round"
  />
}

view DonkeyCart(length: Int) {
  <ellipse class="shadow" cx={(90 - length) / 2} rx={(110 + length) / 2} ry="4"/>
  <g transform="translate(62 0)"><Donkey/></g>
  <path d="M-4-34l78-8" stroke="#5b3d22" stroke-width="3.5" stroke-linecap="round"/>
  <path d="M0-52h{-length}l4 26H-4z" fill="#a5542f" stroke="#6e361d" stroke-width="2"/>
  <path d="M-2-43h{4 - length}M-3-35h{6 - length}" stroke="#6e361d"/>
  <g transform="translate({-length / 2} -21)">
    <g class="wheel" fill="none" stroke="#e0b45c">
      <path d="M-19 0h38M0-19v38M-13-13l26 26M13-13l-26 26" stroke-width="2"/>
      <circle r="19" stroke="#46301d" stroke-width="4"/>
      <circle r="3" fill="#46301d"/>
    </g>
  </g>
}

view Donkey() {
  <path class="limb other" d="M-15-30V-2" stroke="#6f675f"/>
  <path class="limb" d="M15-30V-2" stroke="#6f675f"/>
  <path class="limb" d="M-22-30V-2" stroke="#8b8279"/>
  <path class="limb other" d="M21-30V-2" stroke="#8b8279"/>
  <path d="M-28-46q-9 6-7 22" fill="none" stroke="#4b443d" stroke-width="3" stroke-linecap="round"/>
  <rect x="-29" y="-53" width="57" height="28" rx="14" fill="#8b8279"/>
  <path d="M30-68l-5-19q9 4 10 17l3-17q6 8 2 20z" fill="#6f675f"/>
  <path d="M10-50l19-20q9-4 14 2l12 15-8 8-12-7-9 20z" fill="#8b8279"/>
  <path d="M11-52l18-18" stroke="#4b443d" stroke-width="4" stroke-linecap="round"/>
  <circle cx="51" cy="-49" r="6" fill="#ddd5c8"/>
  <circle cx="40" cy="-62" r="1.4" fill="#221a12"/>
  <path d="M13-55l13 19" stroke="#b8402e" stroke-width="4" stroke-linecap="round"/>
}
