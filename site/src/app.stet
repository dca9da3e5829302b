import ./views/flowsheet { Flowsheet }
import ./views/machines { Machines }
import ./views/readings { Readings }
import ./views/recovery { Headlines, Outlets }
import ./views/streams { Streams }
import ./views/verdict { Verdict }

view Page() {
  <main>
    <h1>"Washing plant mass balance"</h1>
    <div class="pair"><Verdict/><Headlines/></div>
    <Flowsheet/>
    <Streams/>
    <div class="pair">
      <Readings/>
      <div class="stack"><Outlets/><Machines/></div>
    </div>
  </main>
}
