import ./views/streams { Streams }

view Page() {
  <main>
    <h1>"Washing plant mass balance"</h1>
    <Streams/>
  </main>
}
