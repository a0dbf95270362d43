import ./chapters/five_ways { FiveWays }
import ./chapters/opening { Opening }
import ./chapters/reshaping { Reshaping }

view Page() {
  <main>
    <Opening/>
    <FiveWays/>
    <Reshaping/>
  </main>
}
