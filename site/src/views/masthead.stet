import icons { Icon }
import widgets/tabs
import ../rules/catalog { Job }
import ../state/bests
import ../state/game
import ../state/mailing
import ../state/replacing
import ../state/sound
import ./help { Help }

pub view Masthead() {
  var shows_help = false
  live is_mailed = mailing.mailed is not none

  <header class="masthead">
    <h1><Icon name={icons.house}/>"Mail Me a House"</h1>
    <tabs.Tabs
      id="jobs"
      aria-label="Houses"
      items={Job.all}
      selected={game.job}
      on.select={mailing.move_on_to(value)}
    >
      view label(job) { <JobName job={job}/> }
    </tabs.Tabs>
    <div class="row">
      <IconButton
        label="Undo"
        icon={icons.undo_2}
        disabled={@is_mailed or not game.shop.can_undo()}
        on.click={game.undo()}
      />
      <IconButton
        label="Redo"
        icon={icons.redo_2}
        disabled={@is_mailed or not game.shop.can_redo()}
        on.click={game.redo()}
      />
      <IconButton
        label="Start over"
        icon={icons.rotate_ccw}
        disabled={@is_mailed}
        on.click={replacing.replace_work(:start_over)}
      />
      <IconButton
        label={if sound.is_muted { "Turn the sound on" } else { "Turn the sound off" }}
        icon={if sound.is_muted { icons.volume_x } else { icons.volume_2 }}
        on.click={sound.toggle()}
      />
      <button class="ghost" aria-label="How to play" on.click={@shows_help = true}>
        <Icon name={icons.circle_question_mark}/><span>"How to play"</span>
      </button>
    </div>
  </header>
  if @shows_help { <Help on.close={@shows_help = false}/> }
}

view JobName(job: Job) {
  // The star mustn't give away the result of a delivery that's still going on.
  live is_in_the_post = job == game.job
    and mailing.mailed is not none
    and mailing.sender == :player
    and not mailing.is_over
  live is_beaten = bests.beaten.has(job) and not @is_in_the_post

  <span class="job" class.is-beaten={@is_beaten}>
    {job.title}
    if @is_beaten { <Icon name={icons.star} role="img" aria-label="beaten"/> }
  </span>
}

view IconButton(label: Literal, icon: icons.Drawing, ...button) {
  <button ... class="ghost icon" aria-label={label} data-tip={label}><Icon name={icon}/></button>
}
