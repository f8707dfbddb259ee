// The keyboards that a student can start from, as Windows lays them out.
import ../rules/shapes { Shape }

// `dead_signs` are the accents that are dead keys already.
pub table Keyboard | label: Str            | shape: Shape | dead_signs: Str {
  us               | "US (QWERTY)"         | :ansi        | ""
  uk               | "UK (QWERTY)"         | :iso         | ""
  dvorak           | "US (Dvorak)"         | :ansi        | ""
  brazilian        | "Brazilian (ABNT2)"   | :abnt        | "´`^¨~"
  french           | "French (AZERTY)"     | :iso         | "`^¨~"
  german           | "German (QWERTZ)"     | :iso         | "´`^"
  italian          | "Italian"             | :iso         | ""
  latin_american   | "Latin American"      | :iso         | "´`^¨"
  spanish          | "Spanish"             | :iso         | "´`^¨~"
  swedish          | "Swedish and Finnish" | :iso         | "´`^¨~"
  turkish          | "Turkish (Q)"         | :iso         | "´`^¨~"
}

// Each word is one key, in the order of the shape's places. Its characters are what the key types
// alone, with Shift, with AltGr, and with both.
pub fn Keyboard.legends(self) -> Str {
  match self {
    :us => """
      `~ 1! 2@ 3# 4$ 5% 6^ 7& 8* 9( 0) -_ =+
      qQ wW eE rR tT yY uU iI oO pP [\{ ]} \\|
      aA sS dD fF gG hH jJ kK lL ;: '"
      zZ xX cC vV bB nN mM ,< .> /?
      """
    :uk => """
      `¬¦ 1! 2" 3£ 4$€ 5% 6^ 7& 8* 9( 0) -_ =+
      qQ wW eEéÉ rR tT yY uUúÚ iIíÍ oOóÓ pP [\{ ]}
      aAáÁ sS dD fF gG hH jJ kK lL ;: '@ #~
      \\| zZ xX cC vV bB nN mM ,< .> /?
      """
    :dvorak => """
      `~ 1! 2@ 3# 4$ 5% 6^ 7& 8* 9( 0) [\{ ]}
      '" ,< .> pP yY fF gG cC rR lL /? =+ \\|
      aA oO eE uU iI dD hH tT nN sS -_
      ;: qQ jJ kK xX bB mM wW vV zZ
      """
    :brazilian => """
      '" 1!¹ 2@² 3#³ 4$£ 5%¢ 6¨¬ 7& 8* 9( 0) -_ =+§
      qQ/ wW? eE° rR tT yY uU iI oO pP ´` [\{ª
      aA sS dD fF gG hH jJ kK lL çÇ ~^ ]}º
      \\| zZ xX cC₢ vV bB nN mM ,< .> ;: /?°
      """
    :french => """
      ² &1 é2~ "3# '4\{ (5[ -6| è7` _8\\ ç9^ à0@ )°] =+}
      aA zZ eE€ rR tT yY uU iI oO pP ^¨ $£¤
      qQ sS dD fF gG hH jJ kK lL mM ù% *µ
      <> wW xX cC vV bB nN ,? ;. :/ !§
      """
    :german => """
      ^° 1! 2"² 3§³ 4$ 5% 6& 7/\{ 8([ 9)] 0=} ß?\\ ´`
      qQ@ wW eE€ rR tT zZ uU iI oO pP üÜ +*~
      aA sS dD fF gG hH jJ kK lL öÖ äÄ #'
      <>| yY xX cC vV bB nN mMµ ,; .: -_
      """
    :italian => """
      \\| 1! 2" 3£ 4$ 5%€ 6& 7/ 8( 9) 0= '? ì^
      qQ wW eE€ rR tT yY uU iI oO pP èé[\{ +*]}
      aA sS dD fF gG hH jJ kK lL òç@ à°# ù§
      <> zZ xX cC vV bB nN mM ,; .: -_
      """
    :latin_american => """
      |°¬ 1! 2" 3# 4$ 5% 6& 7/ 8( 9) 0= '?\\ ¿¡
      qQ@ wW eE rR tT yY uU iI oO pP ´¨ +*~
      aA sS dD fF gG hH jJ kK lL ñÑ \{[^ }]`
      <> zZ xX cC vV bB nN mM ,; .: -_
      """
    :spanish => """
      ºª\\ 1!| 2"@ 3·# 4$~ 5%€ 6&¬ 7/ 8( 9) 0= '? ¡¿
      qQ wW eE€ rR tT yY uU iI oO pP `^[ +*]
      aA sS dD fF gG hH jJ kK lL ñÑ ´¨\{ çÇ}
      <> zZ xX cC vV bB nN mM ,; .: -_
      """
    :swedish => """
      §½ 1! 2"@ 3#£ 4¤$ 5%€ 6& 7/\{ 8([ 9)] 0=} +?\\ ´`
      qQ wW eE€ rR tT yY uU iI oO pP åÅ ¨^~
      aA sS dD fF gG hH jJ kK lL öÖ äÄ '*
      <>| zZ xX cC vV bB nN mMµ ,; .: -_
      """
    :turkish => """
      "é< 1!> 2'£ 3^# 4+$ 5%½ 6& 7/\{ 8([ 9)] 0=} *?\\ -_|
      qQ@ wW eE€ rR tT₺ yY uU ıI oO pP ğĞ¨ üÜ~
      aAæÆ sSß dD fF gG hH jJ kK lL şŞ´ iİ ,;`
      <>| zZ xX cC vV bB nN mM öÖ çÇ .:
      """
  }
}
