import ./stage { Stage }

view Page() {
  <main class="light">
    <header class="masthead">
      <hgroup>
        <h1>"The Official Pigeon Count"</h1>
        <p>"The council wants a number. The pigeons will not hold still."</p>
      </hgroup>
    </header>
    <Stage/>
  </main>
}
