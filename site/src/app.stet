// The log of a sled dog race's village checkpoint.
import icons { Icon }
import router
import site
import widgets/dialog
import widgets/toasts
import ./banners { PracticeBanner, StorageWarnings, WakeCalls }
import ./board/board { Board }
import ./daylight
import ./forms/desk
import ./forms/open_form { OpenForm }
import ./logbook
import ./screens/dogs { Dogs }
import ./screens/log { LogTable }
import ./screens/radio { Radio }
import ./screens/setup { Setup }
import ./speaker { BrowserSpeaker, Speaker }
import ./wall_clock

// A village may have no connection, so the page opens without one once it has been loaded.
const config = site.Config { base: "./", offline: site.Offline { files: ["icon.svg"] } }

with Speaker = BrowserSpeaker {}

// No handler erases the log without asking.
claim before logbook.erase() { dialog.confirm returned true }

table Screen | label: Str | icon: icons.Drawing {
  board      | "Board"    | icons.clipboard_list
  dogs       | "Dogs"     | icons.dog
  radio      | "Radio"    | icons.radio_tower
  log        | "Log"      | icons.book_open
  setup      | "Setup"    | icons.settings
}

// The screen is in the query and not the path, so that the page works on any static host.
live screen = Screen.from_name(router.query("screen") else "") else :board

view Page() {
  <Title/>
  <div class="shell" class.dark={not daylight.is_on} class.light={daylight.is_on}>
    <header>
      <span class="brand">
        <Icon name={icons.paw_print}/><span class="place">{logbook.checkpoint.place.name}</span>
      </span>
      <Navigation/>
      <div class="row end"><UndoButtons/><Now/></div>
    </header>
    <main class="flow">
      <StorageWarnings/>
      if logbook.is_practice { <PracticeBanner/> }
      <WakeCalls is_on_board={@screen == :board}/>
      match @screen {
        :board => <Board/>
        :dogs => <Dogs/>
        :radio => <Radio/>
        :log => <LogTable/>
        :setup => <Setup/>
      }
    </main>
    if desk.form is some(form) { <OpenForm form={form}/> }
    <dialog.ConfirmDialog/>
    <toasts.ToastList/>
  </div>
}

view Navigation() {
  <nav>
    for it in Screen.all {
      <a href="?screen={it.name}" aria-current={if it == @screen { "page" }}>
        <Icon name={it.icon}/>{it.label}
      </a>
    }
  </nav>
}

// A wake-up shows in the title, which can be seen from another tab.
view Title() {
  live name = "{logbook.checkpoint.place.name} checkpoint"
  live bibs = logbook.due_sleepers.map(it => "{it.visit.bib}")

  match @bibs.size {
    0 => <title>{@name}</title>
    1 => <title>"Wake bib {@bibs[0]} · {@name}"</title>
    else => <title>"Wake bibs {@bibs.join(", ")} · {@name}"</title>
  }
}

view UndoButtons() {
  fn undo() {
    toasts.show("Undone: {logbook.last_note}")
    logbook.undo_change()
  }

  fn redo() {
    logbook.redo_change()
    toasts.show(logbook.last_note)
  }

  if logbook.can_redo {
    <button class="ghost icon" aria-label="Redo" on.click={redo()}>
      <Icon name={icons.redo_2}/>
    </button>
  }
  <button class="ghost" aria-label="Undo" disabled={not logbook.can_undo} on.click={undo()}>
    <Icon name={icons.undo_2}/><span class="wide-only">"Undo"</span>
  </button>
}

view Now() {
  <p id="now" role="timer">
    <small>"{wall_clock.weekday(wall_clock.day(logbook.now))} "</small>
    {wall_clock.clock(logbook.now)}
  </p>
}
