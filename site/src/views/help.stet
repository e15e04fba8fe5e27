// The rules that the console keeps, and its keys.
import widgets/dialog
import ../rules/cauldron { cauldron_size }

// The children are the list of keys.
pub view Help(children: view(), on.close) {
  <dialog.Dialog class="roomy" aria-label="How it works" on.close={on.close()}>
    <div class="stack">
      <h2 tabindex="-1" autofocus>"How it works"</h2>
      <p>
        "You run an "
        <i lang="tr">"aşevi"</i>
        ", a relief kitchen, for a day. Everyone at the tent "
        "sites needs one portion at each of three sittings, and a cauldron makes up to {cauldron_size}. "
        "Start batches, light the beans once they've soaked, and send out what's ready."
      </p>
      <p>
        <strong>"Old food is never sent or served. "</strong>
        "The holding time runs from when a batch is ready, through the drive and the wait. Food that "
        "passes it is thrown out, wherever it is."
      </p>
      <p>
        <strong>"Shortages are shared by headcount, "</strong>
        "in whole portions, among the sites that the food can reach in time. What has left can't be "
        "called back, so a site that falls behind is made up first. Older food that won't keep as "
        "far has to go before newer food."
      </p>
      <p>
        <strong>"Shares allow for food on the burner. "</strong>
        "If a batch that's cooking will reach only the nearer sites, the far ones get more of what's "
        "sent now. Nothing is reserved, so the near sites fall behind if that batch is never sent. "
        "Proposals and soaking beans aren't counted."
      </p>
      <p>
        <strong>"Pour into… "</strong>
        "frees a cauldron by tipping all of its cooked food into another of the same dish, if the two "
        "come to no more than {cauldron_size} portions. They become one batch, which keeps only as "
        "long as the older would have. Pouring takes no time, and is never proposed."
      </p>
      <p>
        <strong>"Proposals use only what's on hand. "</strong>
        "A batch takes all its supplies when it starts, or goes in to soak. The proposals do trust a "
        "delivery's latest time when they decide how much to save, and how many beans to soak for "
        "dinner. You needn't. Throwing out soaking beans gives back their gas and oil, but not the "
        "beans or the water."
      </p>
      <p>
        <strong>"Meals still possible "</strong>
        "is an upper limit: the food under way that someone could eat in time, plus the most that "
        "the stores could make, if the cauldrons have room for it in the time left. It says so if it "
        "counts on throwing out soaking beans for their gas and oil. Whatever its figure, it shows "
        "as short if some people can't be reached in time for this sitting."
      </p>
      children()
      <p class="muted">
        "The places and amounts are made up for practice. They aren't food safety guidance."
      </p>
      <button on.click={on.close()}>"Close"</button>
    </div>
  </dialog.Dialog>
}
