// The languages that a student can pick, each with the letters that it adds to A to Z.

pub table Language | label: Str   | letters: Str {
  catalan          | "Catalan"    | "àçéèíïóòúü·"
  czech            | "Czech"      | "áčďéěíňóřšťúůýž"
  danish           | "Danish"     | "æøåé"
  esperanto        | "Esperanto"  | "ĉĝĥĵŝŭ"
  french           | "French"     | "éèêëàâîïôùûçœ«»"
  german           | "German"     | "äöüß"
  hungarian        | "Hungarian"  | "áéíóöőúüű"
  italian          | "Italian"    | "àèéìòù"
  maori            | "Māori"      | "āēīōū"
  polish           | "Polish"     | "ąćęłńóśźż"
  portuguese       | "Portuguese" | "áàâãçéêíóôõú"
  romanian         | "Romanian"   | "ăâîșț"
  spanish          | "Spanish"    | "áéíóúüñ¿¡"
  swedish          | "Swedish"    | "åäöé"
  turkish          | "Turkish"    | "çğıöşü"
}

// Each sample has all of its language's letters, and some everyday punctuation to trip over.
pub fn Language.sample(self) -> Str {
  match self {
    :catalan => """
      L'avi de la Núria és d'un país on plou força.
      "Això és un pingüí?", demana el veí. "Sí, i té una col·lecció de raïm."
      Demà l'Òscar farà cafè a l'estació.
      """
    :czech => """
      Příliš žluťoučký kůň úpěl ďábelské ódy.
      "Ano," řekla Šárka, "učím se česky; je to (skoro) snadné."
      """
    :danish => """
      Søren spiser rødgrød med fløde på en café.
      "Er æblerne fra Århus?" spørger hun. "Aldrig, de er fra Anders' ø."
      """
    :esperanto => """
      Eĥoŝanĝo okazas ĉiuĵaŭde.
      "Ĉu vi aŭdis la ĥoron?" demandis ŝi [kun rideto].
      """
    :french => """
      C'est l'été à Besançon, et Zoë n'a qu'une idée : un gâteau.
      « Où est la crème brûlée ? » demande sa sœur, l'air naïf.
      "Ici ! À côté de la fenêtre, s'il te plaît. Il est déjà 16 h 30."
      """
    :german => """
      Jürgen übt täglich, denn die Prüfung ist größer als gedacht.
      "Aber wie geht's?", fragt Özlem. "Es läuft schön, viele Grüße!"
      """
    :hungarian => """
      Árvíztűrő tükörfúrógép.
      "Az idő gyönyörű" - mondta Éva. "Ugye, holnap is jó lesz?"
      """
    :italian => """
      Perché l'amica di Niccolò è già in città? C'è un po' di sole.
      "Andiamo lassù lunedì", dice. "È un'ottima idea!"
      """
    :maori => """
      Tēnā koutou! Nō Ōtautahi ahau.
      "E hia ngā tūī kei te rākau?" "E whā."
      """
    :polish => """
      Zażółć gęślą jaźń.
      "Cześć!" - woła Łucja. "Czytam 'Solaris'; to książka Harry'ego."
      """
    :portuguese => """
      Às três, a avó e o avô põem o pão e o açúcar à mesa.
      "Você já bebeu um copo d'água?" "É incrível, está frio como a câmara!"
      """
    :romanian => """
      Ștefan învață româna în fiecare dimineață.
      "Așa este", spune el; "țara are munți înalți [și păduri]."
      """
    :spanish => """
      ¿Dónde está el pingüino? ¡Aquí, en la montaña!
      Álvaro pidió un café y dijo: "Es el único que me gusta".
      "Ahora vamos a ver 'El último año', ¿no?"
      """
    :swedish => """
      Åsa äter räksmörgås på ett kafé i Växjö.
      "Och sedan?" frågar Örjan. "Alla går hem över ån."
      """
    :turkish => """
      Pijamalı hasta yağız şoföre çabucak güvendi.
      "Ali, İstanbul'a mı gidiyorsun?" "Evet, Öykü'nün evine."
      """
  }
}
