import ./chapters/five_ways { FiveWays }
import ./chapters/opening { Opening }

view Page() {
  <main>
    <Opening/>
    <FiveWays/>
  </main>
}
