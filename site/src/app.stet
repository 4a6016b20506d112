import ./studio
import ./views/spreads { Spreads }

view Page() {
  <main>
    <h1>{studio.title}</h1>
    <Spreads/>
  </main>
}
