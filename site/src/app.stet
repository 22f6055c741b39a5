import ./state/library
import ./state/viewing
import ./views/placard { Placard }
import ./views/sliders { Sliders }
import ./views/toolbar { Toolbar }
import ./views/wall { PortraitWall }
import ./views/window { StainedGlass }

view Page() {
  <div class="gallery dark" on.keydown.escape={viewing.dismiss()}>
    <header class="masthead">
      <hgroup>
        <h1>"The Flattering Portrait Gallery"</h1>
        <p>"Anyone can be the best, if you weigh things just so. Well, almost anyone."</p>
      </hgroup>
      <Toolbar/>
    </header>
    <main>
      <section class="weighing" aria-label="The balance">
        <StainedGlass/>
        <Sliders/>
      </section>
      <section class="exhibit">
        <header><h2>{library.current.label()}</h2></header>
        <PortraitWall/>
        <Placard/>
      </section>
    </main>
  </div>
}
