import ./chapters/five_ways { FiveWays }
import ./chapters/guessing { Guessing }
import ./chapters/opening { Opening }
import ./chapters/reshaping { Reshaping }

view Page() {
  <main>
    <Opening/>
    <FiveWays/>
    <Reshaping/>
    <Guessing/>
  </main>
}
