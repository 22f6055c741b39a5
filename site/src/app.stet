import site
import widgets/dialog
import widgets/tabs
import widgets/toasts
import ./state/library
import ./state/rooms { Room }
import ./state/viewing
import ./views/friends { FriendsRoom }
import ./views/placard { Placard }
import ./views/scores { Scores }
import ./views/sharing { BrowserCopier, Copier }
import ./views/sliders { Sliders }
import ./views/studio { Studio }
import ./views/toolbar { Toolbar }
import ./views/wall { PortraitWall }
import ./views/window { StainedGlass }

with Copier = BrowserCopier {}

// The built page works from any folder of a site.
const config = site.Config { base: "./" }

view Page() {
  <div class="gallery dark" on.keydown.escape={viewing.dismiss()}>
    <header class="masthead">
      <hgroup>
        <h1>"The Flattering Portrait Gallery"</h1>
        <p>"Anyone can be the best, if you weigh things just so. Well, almost anyone."</p>
      </hgroup>
      <Toolbar/>
    </header>
    <main>
      <section class="weighing" aria-label="The balance">
        <StainedGlass/>
        <Sliders/>
      </section>
      <Exhibit/>
    </main>
    <dialog.ConfirmDialog/>
    <toasts.ToastList/>
  </div>
}

view Exhibit() {
  <section class="exhibit">
    <header>
      <h2 dir="auto">{library.current.label().plain}</h2>
      <tabs.Tabs
        id="rooms"
        aria-label="Views"
        items={Room.all}
        selected={rooms.room}
        on.select={rooms.enter(value)}
      >
        view label(room) { {room.label} }
      </tabs.Tabs>
    </header>
    <tabs.Panel id="rooms">
      match rooms.room {
        :wall => <PortraitWall/>
        :scores => <Scores/>
        :friends => <FriendsRoom/>
        :studio => <Studio/>
      }
      if rooms.room is :wall | :scores { <Placard/> }
    </tabs.Panel>
  </section>
}
