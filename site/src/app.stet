import ./picture/scene { Scene }

view Page() {
  <main class="dark"><Scene/></main>
}
