import ./chapters/opening { Opening }

view Page() {
  <main>
    <Opening/>
  </main>
}
