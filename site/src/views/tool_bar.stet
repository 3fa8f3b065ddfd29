import icons { Icon }
import ../game
import ../hand { Tool }
import ../rules/hive { most_moves, ticks_per_move }
import ../rules/undo
import ./posture_guide { PostureGuide }

pub view ToolBar() {
  <div class="tool-bar">
    <div class="tools" role="group" aria-label="Tools">
      for tool in Tool.all { <ToolButton tool={tool}/> }
    </div>
    <Moves/>
    <UndoButton/>
    <PostureGuide/>
  </div>
}

table icon_of(tool: Tool) -> icons.Drawing {
  :cage    => icons.crown
  :syrup   => icons.droplet
  :comb    => icons.hexagon
  :glass   => icons.search
  :harvest => icons.amphora
}

table tip_of(tool: Tool) -> Str {
  :cage    => "Drag the cage, or click where it should go"
  :syrup   => "Click to pour a spoonful"
  :comb    => "Drag one piece of comb onto another"
  :glass   => "Click a bee to see what she thinks"
  :harvest => "Click a piece of comb to take its honey"
}

// A disabled tool has no tip, since the keyboard couldn't reach it.
view ToolButton(tool: Tool) {
  <button
    class="tool"
    aria-label={tool.label}
    aria-pressed={hand.tool == tool}
    disabled={not hand.is_usable(tool)}
    data-tip={if hand.is_usable(tool) { tip_of(tool) } else { none }}
    on.click={hand.choose(tool)}
  >
    <Icon name={icon_of(tool)}/>
    <span>
      {tool.label}
      <small>
        if tool.cost() == 0 { "free" } else { {tool.cost().with_noun("move", "moves")} }
      </small>
    </span>
  </button>
}

view Moves() {
  <div class="moves">
    <div class="cells" aria-hidden="true">
      for move in 0..most_moves {
        filled = (game.hive.saved_ticks - move * ticks_per_move).clamp(0, ticks_per_move)
        <span
          class.full={filled == ticks_per_move}
          style.--filled="{100 * filled / ticks_per_move}%"
        ></span>
      }
    </div>
    <small>"{game.hive.moves_left().with_noun("move", "moves")} left"</small>
  </div>
}

// On a short screen, layout.css lays the strip along the side of the hive.
view UndoButton() {
  <div class="strip">
    <button class="undo" disabled={undo.on_offer(game.hive) is none} on.click={hand.undo_harvest()}>
      "Undo harvest"
    </button>
  </div>
}
