import ./rules/markup
import ./rules/script
import ./rules/balance

var name = ""

live greeting = if @name.is_blank() { "Hello!" } else { "Hello, {@name.trim()}!" }

view Page() {
  <main class="flow narrow">
    <h1>{@greeting}</h1>
    <label>"Your name" <input value={edit @name}/></label>
    <button disabled={@name.is_empty()} on.click={@name = ""}>"Clear"</button>
  </main>
}
