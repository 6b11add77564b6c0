// The two passages that the page is about, and where the modern reading comes from.

pub view Sources() {
  <section class="chapter sources">
    <hgroup><h2>"The sources"</h2></hgroup>
    <div class="passages"><GarmentPassage/><WivesPassage/></div>
    <p class="credits">
      "The modern reading is from Robert Aumann and Michael Maschler, “Game Theoretic Analysis of a "
      "Bankruptcy Problem from the Talmud” (1985), and the vessels are from Marek Kaminski, "
      "“‘Hydraulic’ Rationing” (2000). The thin pipes are taken to hold no water. This page is for "
      "study, and is no guide to the law: in the Gemara, Rabbi Yehudah HaNasi disputes the ruling in Ketubot."
    </p>
  </section>
}

view GarmentPassage() {
  <Passage title="Mishnah Bava Metzia 1:1">
    <p lang="he" dir="rtl">
      "שנים אוחזין בטלית … זה אומר כולה שלי, וזה אומר חציה שלי … "
      "זה נוטל שלשה חלקים, וזה נוטל רביע."
    </p>
    <p>
      "Two are holding a garment … One says, “All of it is mine,” and the other says, "
      "“Half of it is mine” … The one takes three parts, and the other takes a quarter."
    </p>
    <p class="gloss">
      "Whoever claims half concedes the other half. Only the half that both claim is in dispute, "
      "and that is split evenly."
    </p>
  </Passage>
}

view WivesPassage() {
  <Passage title="Mishnah Ketubot 10:4">
    <p lang="he" dir="rtl">
      "מי שהיה נשוי שלש נשים ומת, כתובתה של זו מנה, ושל זו מאתים, ושל זו שלש מאות, "
      "ואין שם אלא מנה, חולקות בשוה. "
      "היו שם מאתים, של מנה נוטלת חמשים, של מאתים ושל שלש מאות, שלשה שלשה של זהב. "
      "היו שם שלש מאות, של מנה נוטלת חמשים, ושל מאתים מנה, ושל שלש מאות ששה של זהב."
    </p>
    <p>
      "A man had three wives and died. The contract of one is for 100, of another for 200, and of "
      "another for 300. If there is only 100, they divide it equally. If there is 200, the first "
      "takes 50, and the others three gold dinars each. If there is 300, the first takes 50, the "
      "second 100, and the third six gold dinars."
    </p>
    <p class="gloss">"The sums are in zuz, and a gold dinar is 25 zuz."</p>
  </Passage>
}

view Passage(title: Str, children: view()) {
  <article class="sheet"><h3>{title}</h3>children()</article>
}
