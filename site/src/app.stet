import ./stage { Stage }

view Page() {
  <main class="workshop">
    <header>
      <h1>"Out of the Indigo Vat"</h1>
    </header>
    <div class="stage"><Stage/></div>
  </main>
}
