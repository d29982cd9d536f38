import ./courtship { Courtship }
import ./rules/crows { Crow }

view Page() {
  <div class="page light">
    <header class="masthead"><h1>"How to Flatter a Crow"</h1></header>
    <main><Courtship crow={Crow.numbered(1)}/></main>
  </div>
}
