view Page() {
  <main class="flow narrow">
    <h1>"The Management Replies"</h1>
  </main>
}
