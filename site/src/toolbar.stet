// What's above the picture: the title, the choice of night and the tools.
import icons { Icon }
import ./commands { Tool }
import ./game
import ./nights
import ./pressing
import ./season_picker { SeasonPicker }
import ./sound
import ./stars { Stars }

pub view Toolbar() {
  <header
    on.keydown.space={pressing.hear_key_in_toolbar(event)}
    on.keydown.enter={pressing.hear_key_in_toolbar(event)}
  >
    <h1>"Snakes " <i>"at the"</i> " Cave Mouth"</h1>
    <Nights/>
    <div class="seasons"><SeasonPicker/></div>
    <div class="tools">
      <ToolButton
        tool={:pause}
        icon={if game.current.phase == :paused { icons.play } else { icons.pause }}
        disabled={game.current.phase is :watching | :finished}
      />
      <ToolButton tool={:restart} icon={icons.rotate_ccw}/>
      <ToolButton tool={:mute} icon={if sound.is_muted { icons.volume_x } else { icons.volume_2 }}/>
      <ToolButton tool={:help} icon={icons.circle_question_mark}/>
    </div>
  </header>
}

view Nights() {
  <nav aria-label="Nights">
    for i, night in nights.all key i {
      <button
        class="plain"
        aria-label="Night {i + 1}: {night.title}, {game.records.stars(i)} of 3 stars"
        aria-pressed={game.current.venue == :night(i)}
        on.click={game.choose_night(i)}
      >
        "{i + 1}"
        <small><Stars earned={game.records.stars(i)}/></small>
      </button>
    }
  </nav>
}

view ToolButton(tool: Tool, icon: icons.Drawing, ...button) {
  command = commands.all.first_where(command => command.id == tool) else return
  <button
    class="ghost icon"
    aria-label={command.label}
    data-tip={command.label}
    data-tip-keys={command.keys.upper_ascii()}
    on.click={commands.use_tool(tool)}
    ...
  >
    <Icon name={icon}/>
  </button>
}
