import ./views/streams { Streams }
import ./views/verdict { Verdict }

view Page() {
  <main>
    <h1>"Washing plant mass balance"</h1>
    <Verdict/>
    <Streams/>
  </main>
}
