// Villages, towns and the fair. Each building stands on the origin's line, and starts at its `x`.
import ../rules/country { Place }
import ./wayside { Tree }

pub view Settlement(place: Place) {
  live variety = Int(place)

  <g transform="translate(-470 0)"><Tree variety={@variety}/></g>
  <g transform="translate(480 0)"><Tree variety={@variety + 1}/></g>
  match place.buyer {
    :fair => <Fairground/>
    :poulterer => {
      <Church x={-70}/>
      for i, x in [-400, -308, -216, 90, 182, 350] key i {
        <TownHouse x={x} variety={i + @variety}/>
      }
    }
    else => {
      <g transform="translate(-170 0)"><Tree variety={@variety + 2}/></g>
      <Cottage x={-390}/>
      <Cottage x={-60}/>
      if @variety % 2 == 0 { <Windmill x={170}/> } else { <Church x={90}/> }
    }
  }
  <g class="signpost" transform="translate(285 6)">
    <path d="M0 0v-70" stroke="#5d4430" stroke-width="5"/>
    <path d="M-56-68h102l12 12-12 12H-56z" fill="#fffaf0" stroke="#5d4430" stroke-width="1.5"/>
    <text x="-2" y="-51">{place.title}</text>
  </g>
}

view Cottage(x: Int) {
  <g transform="translate({x} 0)">
    <path d="M84-92h13v30H84z" fill="#a5542f"/>
    <path d="M0 0v-42h120V0z" fill="#f7efdb"/>
    <path d="M-9-37q4-34 22-42h94q18 8 22 42z" fill="#b99551"/>
    <path d="M12-76h96" stroke="#98763a" stroke-width="7" stroke-linecap="round"/>
    <path d="M51 0v-29h18V0z" fill="#4f6f5a"/>
    <path class="panes" d="M16-28h20v15H16zM84-28h20v15H84zM26-28v15M94-28v15"/>
  </g>
}

view TownHouse(x: Int, variety: Int) {
  live height = 72 + variety * 11 % 24

  <g transform="translate({x} 0)">
    <path class="plaster-{variety % 3}" d="M0 0v{-@height}h88V0z"/>
    <path d="M-5 {-@height}l49-36 49 36z" fill="#8f4a31"/>
    <path d="M1 0v{-@height}M87 0v{-@height}M0-38h88" stroke="#5d4430" stroke-width="3"/>
    <path d="M14 0v-29h17V0z" fill="#5d4430"/>
    <path
      class="panes"
      d="M48-28h26v16H48zM14-65h20v17H14zM54-65h20v17H54zM61-28v16M24-65v17M64-65v17"
    />
  </g>
}

view Church(x: Int) {
  <g transform="translate({x} 0)">
    <path d="M0 0v-104h42v58h88V0z" fill="#cbc3b0"/>
    <path d="M-3-104l24-72 24 72zM42-46v-26h78l14 26z" fill="#77808a"/>
    <path
      d="M13 0v-20a8 9 0 0 1 16 0V0zM16-74v-13a5 6 0 0 1 10 0v13zM62-14v-15a5 6 0 0 1 10 0v15zM98-14v-15a5 6 0 0 1 10 0v15z"
      fill="#565a60"
    />
  </g>
}

view Windmill(x: Int) {
  <g transform="translate({x} 0)">
    <path d="M-28 0l12-98h32L28 0z" fill="#6a5546"/>
    <path d="M-19-98a19 20 0 0 1 38 0zM-7 0v-22H7V0z" fill="#f7efdb"/>
    <g transform="translate(0 -102) rotate(25)">
      <path class="sails" d="M0 0v-62h14v48H0M0 0h62v14H14V0M0 0v62h-14V14H0M0 0h-62v-14h48V0"/>
    </g>
  </g>
}

pub view TollGate() {
  <path d="M-40 0v-56h70V0z" fill="#f7efdb"/>
  <path d="M-48-56l43-32 43 32z" fill="#77808a"/>
  <path d="M-30 0v-32h17V0z" fill="#8a3b22"/>
  <text x="-5" y="-39">"TOLL"</text>
  <path
    d="M34 2v-44M34-36h76v32H34M34-25h76M34-15h76M34-4l76-32"
    fill="none"
    stroke="#fffaf0"
    stroke-width="3.5"
  />
}

view Fairground() {
  <Church x={-40}/>
  for i, x in [-640, -330, -238, 130, 222, 560] key i { <TownHouse x={x} variety={i}/> }
  for i, x in [-570, -390, -140, 120, 410, 600] key i {
    <g class="canvas-{i % 3}" transform="translate({x} 4)">
      <path d="M-56 0v-44L0-92l56 48V0z" fill="#fffaf0"/>
      <path d="M-56 0v-44L0-92l-34 48V0zM-11 0v-44L0-92l11 48V0zM34 0v-44L0-92l56 48V0zM-1-90v-24l22 7-20 6v11z"/>
      <path d="M-18 0L0-42 18 0z" fill="#46301d"/>
    </g>
  }
  for span in 0..4 { <Bunting x={span * 350 - 700}/> }
}

view Bunting(x: Int) {
  <path d="M{x} -176q175 70 350 0" fill="none" stroke="#5d4430"/>
  for flag in 1..14 {
    sag = 140 * flag * (14 - flag) / (14 * 14)
    <path class="canvas-{flag % 3}" d="M{x + flag * 25 - 8} {sag - 176}h16l-8 17z"/>
  }
}

// The front of the pen that the flock is sold from, in the scene's own units.
pub view Hurdles() {
  <g stroke="#7a5632">
    <path d="M612 278h700M612 290h700" stroke-width="3.5"/>
    <path d="M612 284h705" stroke-width="30" stroke-dasharray="5 65"/>
  </g>
}
