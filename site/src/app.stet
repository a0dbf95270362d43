import ./chapters/challenge { Challenge }
import ./chapters/closing { Closing }
import ./chapters/five_ways { FiveWays }
import ./chapters/flexing { Flexing }
import ./chapters/guessing { Guessing }
import ./chapters/opening { Opening }
import ./chapters/reshaping { Reshaping }
import ./chapters/stiffening { Stiffening }
import ./parts/copier { BrowserCopier, Copier }

with Copier = BrowserCopier {}

view Page() {
  <main>
    <Opening/>
    <FiveWays/>
    <Reshaping/>
    <Guessing/>
    <Stiffening/>
    <Challenge/>
    <Flexing/>
    <Closing/>
  </main>
}
