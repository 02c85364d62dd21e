import ./slate { Slate }

view Page() {
  <main class="dark">
    <div class="easel"><Slate/></div>
    <article>
      <h1>"Goodnight Again, Uncle"</h1>
    </article>
  </main>
}
