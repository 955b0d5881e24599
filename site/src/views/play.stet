// The screen on which a level is played.
import widgets/shortcuts
import ../rules/level { Level }
import ../state/hand { hand }
import ../state/kept_games
import ../state/picks
import ../state/progress
import ../state/session { session }
import ../state/gliding
import ./board { Board }
import ./commands { commands }
import ./controls { Controls }
import ./dead_end { DeadEndCard }
import ./leak { Leak }
import ./masthead { Masthead }
import ./plan { Plan }
import ./remarks { remark_on }
import ./reminders { Reminders }
import ./win { Onward, Win }

pub view Play(level: Level, id: Str, number: Int?, caption: Str, onward: Onward) {
  var kept_moves = kept_games.moves_of(id)

  live motion = gliding.slip()
  live play = session(
    level,
    @kept_moves,
    @motion,
    on.change: kept_games.keep(id, value),
    on.win: progress.record_win(id, value),
  )
  live grip = hand(@play, @motion)

  task follow_menu {
    run while picks.is_waiting_for(id)
    if picks.take_moves() is some(moves) { @play.reopen(moves) }
  }

  live remark = remark_on(@play.game, @play.hint, @play.recalled, @play.taken, @play.dead_end)

  var keys = shortcuts.Listener()

  fn obey(event: KeyEvent) {
    command = @keys.press(event, commands) else return
    was_over = @play.game.outcome() != :playing
    match command {
      :undo => @play.step_back()
      :redo => @play.step_forward()
      :restart => @play.start_over()
      :hint => @play.ask_for_hint()
    }

    // The card that ended the game took the focus, and is now gone.
    if was_over and @play.game.outcome() == :playing { Window.focus("board") }
  }

  <div on.keydown={obey(event)}>
    <title>"{level.title} · Gossip in the Drawer"</title>
    <Masthead current={number}/>
    <main>
      <header>
        <small id="caption">{caption}</small>
        <h2>{level.title}</h2>
        <p>{level.tip}</p>
      </header>
      <div class="stage">
        <Board scene={@play.scene} grip={@grip} motion={@motion} hint={@play.hint}/>
        <p id="news" role="status" class.advice={@play.hint is not none}>{@remark}</p>
      </div>
      <div class="side">
        <Controls play={@play} best={progress.best(id)}/>
        if @play.scene.outcome == :won { <Win game={@play.game} onward={onward}/> }
        if @play.scene.outcome == :leaked { <Leak play={@play}/> }
        if @play.dead_end is some(found) { <DeadEndCard play={@play} dead_end={found}/> }
        <Plan scene={@play.scene}/>
        if @play.scene.outcome == :playing { <Reminders drawer={level.drawer}/> }
      </div>
    </main>
  </div>
}
