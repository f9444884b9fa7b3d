// Chooses some of a tree's species, by typing or from a list.
import widgets/combobox { Option }
import ../rules/search
import ../rules/species { Species }

pub view SpeciesField(
  offered: [Species],
  chosen: [Species],
  advice: Str,
  on.change: List<Species>,
) {
  var query = ""
  live matches = search.matching(offered, @query)

  <div class="field">
    <label for="species">"Species to show"</label>
    <combobox.MultiSelect
      id="species"
      aria-describedby="species-advice"
      chosen={chosen.map(as_option)}
      options={@matches.map(as_option)}
      no_options="No other species has that in its name."
      on.search={@query = value}
      on.change={on.change(value.map(option => Species.real(option.value)))}
    />
    <p id="species-advice" role="status">{advice}</p>
  </div>
}

fn as_option(species: Species) -> Option {
  Option { value: species.label(), label: species.label() }
}
