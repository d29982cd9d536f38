import ./wedges { Feather, Wedges }

pub view Help() {
  <div class="help">
    <p class="lead">
      "You’re the fox, and you want that cheese. Every crow has a secret grammar of praise. Make a speech that fits it and has her three favorite words, and she’ll open her beak to sing."
    </p>
    <div>
      <h3>"Find out what she likes"</h3>
      <dl>
        <dt class="danger">"Mmph!"</dt>
        <dd>
          "No ending could make a compliment after that word. Everything before it was fine. The next tile that you pick replaces it."
        </dd>
        <dt>"Mm-hm?"</dt>
        <dd>"Nothing is wrong yet, but you still owe her something."</dd>
        <dt class="success">"Mmmm."</dt>
        <dd>"That’s a whole compliment. Now work in her three words."</dd>
      </dl>
      <p>
        "Crows love nesting. Whatever you open, expect to close, and in mirror order: the last opened is the first closed."
      </p>
    </div>
    <div>
      <h3>"Work the tiles"</h3>
      <p>
        "In your speech, click a tile to remove it, drag it to move it, or click a gap to insert there. A green edge means that she has listened that far before."
      </p>
      <p>"You can type too. A few letters and a space make a tile, and Enter speaks."</p>
      <h3>"Earn your cheese"</h3>
      <dl class="prizes">
        <dt><Wedges count={3}/></dt>
        <dd>"No hints, and no more speeches than par"</dd>
        <dt><Wedges count={2}/></dt>
        <dd>"No hints"</dd>
        <dt><Wedges count={1}/></dt>
        <dd>"With the wren’s help"</dd>
      </dl>
    </div>
    <div class="wide">
      <h3>"Mumble a word"</h3>
      <p>
        "Stuck on one word? A speech can have one “mumble”. Being vain, she takes it for any one of her tiles that suits her, so you can try what comes after it. You’re never told which word she heard. A speech with a mumble can win, but the mumble never counts as one of her three words."
      </p>
    </div>
    <div class="wide">
      <h3>"Take the magpie’s dare"</h3>
      <p>
        "After a win, a magpie dares you to foretell how the crow will take seven speeches. For each, call the word at which she’ll cut in, or that she’ll wait for more, or that it’s a whole compliment. Her three words don’t matter here."
      </p>
      <p>
        "You can study her for as long as you like before you accept, and it costs no wedges. Her rules are shown when the dare ends, or if you give it up."
      </p>
      <p class="feathered">
        <Feather/>"All seven right earns a feather, unless you asked the wren."
      </p>
    </div>
  </div>
}
