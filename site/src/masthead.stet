// The title, and the figures that a drover keeps in mind.
import ./help { Help }
import ./questions { ask_to_start_afresh }
import ./rules/measures { money, weight }
import ./session

pub view Masthead() {
  var is_help_open = false

  <header class="masthead">
    <h1>"Geese to Market"</h1>
    <dl>
      <Figure label="Year" value="{session.game.year()}"/>
      <Figure label="Purse" value={money(session.game.purse())}/>
      if session.drove is some(drove) {
        flock = drove.flock
        <Figure label="Walking" value="{flock.walking()}"/>
        <Figure label="Riding" value="{flock.riding()}"/>
        <Figure label="Sold" value="{flock.sold()}"/>
        if flock.in_hand() > 0 {
          <Figure label="Average" value={weight(flock.ounces() / flock.in_hand())}/>
        }
      }
    </dl>
    <div class="tools">
      <button class="ghost small" on.click={@is_help_open = true}>"How to play"</button>
      <button class="ghost small" on.click={await ask_to_start_afresh()}>"New game"</button>
    </div>
  </header>
  if @is_help_open { <Help on.close={@is_help_open = false}/> }
}

view Figure(label: Str, value: Str) {
  <div><dt>{label}</dt><dd>{value}</dd></div>
}
