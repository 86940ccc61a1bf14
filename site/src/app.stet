import ./rules/game { Game }
import ./scene { Scene }

view Page() {
  <main>
    if Game.open("The first island", 1).replay() is some(home) {
      <Scene home={home} draft={[]} forecast={none}/>
    }
  </main>
}
