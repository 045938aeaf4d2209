// The page: a picture that fills the window, with a title over it and controls along the bottom.
import router
import widgets/dialog
import widgets/tabs
import widgets/toasts
import ./controls { Mode }
import ./game { Game }
import ./page/copier { BrowserCopier, Copier }
import ./page/double_click
import ./page/grow_panel { GrowPanel }
import ./page/guess_panel { GuessPanel }
import ./page/session
import ./page/set_panel { SetPanel }
import ./page/stage { Stage }
import ./scene { Scene }
import ./storm { Storm }
import ./studio { Studio }
import ./world { World }

with Copier = BrowserCopier {}

// Nothing but the player's order uncovers a wind.
claim never uses Game.guess except [World.obey]

// Only a press in Grow makes a puff, so no secret night has one.
claim never uses Storm.puff except [Studio.press]

// Every piece that's put up has passed the test that it can be seen.
claim never uses Scene.build except [Studio.finish]

// Nothing wipes the summit until the person has been asked, and has agreed.
claim before session.send(order) {
  if order is :start_over | :build_on_summit { dialog.confirm returned true }
}

// The notice stays until it's dismissed, or the address changes.
task tell_of_damage {
  run while session.is_link_damaged
  restart on router.url

  _ = await toasts.show_with_button("This link is damaged", "OK", kind: :error, duration: 0s)
}

view Page() {
  <double_click.Guard class="dark">
    <Stage/>
    <header>
      <h1>"Rime on the Summit"</h1>
      <tabs.Tabs
        id="modes"
        aria-label="Modes"
        items={[Mode.grow, Mode.guess]}
        selected={if session.settings.mode == :guess { Mode.guess } else { Mode.grow }}
        on.select={session.adjust(it => it.mode = value)}
      >
        view label(mode) { {mode.label} }
      </tabs.Tabs>
    </header>
    if session.has_gpu == false { <p class="alert">"This page needs WebGPU."</p> }
    <tabs.Panel id="modes" class="desk {session.settings.mode.name}">
      match session.settings.mode {
        :grow => <GrowPanel/>
        :guess => <GuessPanel/>
        :set => <SetPanel/>
      }
    </tabs.Panel>
    <dialog.ConfirmDialog/>
    <toasts.ToastList/>
  </double_click.Guard>
}
