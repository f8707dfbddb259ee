code	us	uk	dvorak	brazilian	french	german	italian	latin_american	spanish	swedish	turkish
Backquote	` ~ ∅ ∅	` ¬ | |	` ~ ◌` ◌~	' " ¬ ¬	² ~ ¬ ¬	◌^ ° ′ ″	\ | ¬ ¦	| ° ¬ ¬	º ª \ \	§ ½ ¶ ¾	" é < °
Backslash	\ | ∅ ∅	# ~ ◌` ∅	\ | ∅ ∅	] } º º	* µ ◌` ∅	# ' ’ ∅	ù § ◌` ∅	} ] ◌` }	ç Ç } ∅	' * ´ ×	, ; ` ◌`
IntlBackslash	< > | ¦	\ | | ¦	< > | ¦	\ | ∅ ∅	< > | ¦	< > | ∅	< > « »	< > \ |	< > | ¦	< > | ¦	< > | ¦
Digit1	1 ! ∅ ∅	1 ! ¹ ¡	1 ! ∅ ∅	1 ! ¹ ¡	& 1 ¹ ¡	1 ! ¹ ¡	1 ! ¹ ¡	1 ! | ¡	1 ! | ¡	1 ! ¡ ¹	1 ! > ¡
Digit2	2 @ ∅ ∅	2 " ² ⅛	2 @ ∅ ∅	2 @ ² ½	é 2 ~ ⅛	2 " ² ⅛	2 " ² ∅	2 " @ ⅛	2 " @ ⅛	2 " @ ²	2 ' £ ²
Digit3	3 # ∅ ∅	3 £ ³ £	3 # ∅ ∅	3 # ³ ¾	" 3 # £	3 § ³ £	3 £ ³ ◌~	3 # · £	3 · # £	3 # £ ³	3 ^ # ³
Digit4	4 $ ∅ ∅	4 $ € ¼	4 $ ∅ ∅	4 $ £ ¼	' 4 { $	4 $ ¼ ¤	4 $ ¼ ⅛	4 $ ~ $	4 $ ~ $	4 ¤ $ ¼	4 + $ ¼
Digit5	5 % ∅ ∅	5 % ½ ⅜	5 % ∅ ∅	5 % ¢ ⅜	( 5 [ ⅜	5 % ½ ⅜	5 % ½ ⅜	5 % ½ ⅜	5 % ½ ⅜	5 % € ¢	5 % ½ ⅜
Digit6	6 ^ ∅ ∅	6 ^ ¾ ⅝	6 ^ ◌^ ◌^	6 ◌¨ ¬ ¨	- 6 | ⅝	6 & ¬ ⅝	6 & ¬ ⅝	6 & ¬ ⅝	6 & ¬ ⅝	6 & ¥ ⅝	6 & ¾ ∅
Digit7	7 & ∅ ∅	7 & { ⅞	7 & ∅ ∅	7 & { ⅞	è 7 ` ⅞	7 / { ⅞	7 / { ⅞	7 / { ⅞	7 / { ⅞	7 / { ÷	7 / { ∅
Digit8	8 * ∅ ∅	8 * [ ™	8 * ∅ ∅	8 * [ ™	_ 8 \ ™	8 ( [ ™	8 ( [ ™	8 ( [ ™	8 ( [ ™	8 ( [ «	8 ( [ ∅
Digit9	9 ( ∅ ∅	9 ( ] ±	9 ( ◌` ∅	9 ( ] ±	ç 9 ^ ±	9 ) ] ±	9 ) ] ±	9 ) ] ±	9 ) ] ±	9 ) ] »	9 ) ] ±
Digit0	0 ) ∅ ∅	0 ) } °	0 ) ∅ ∅	0 ) } °	à 0 @ °	0 = } °	0 = } ∅	0 = } °	0 = } °	0 = } °	0 = } °
Minus	- _ ∅ ∅	- _ \ ¿	[ { ∅ ∅	- _ \ ¿	) ° ] ¿	ß ? \ ¿	' ? ` ¿	' ? \ ¿	' ? \ ¿	+ ? \ ¿	* ? \ ¿
Equal	= + ∅ ∅	= + ∅ ∅	] } ◌~ ∅	= + § ∅	= + } ∅	◌´ ◌` ∅ ∅	ì ^ ~ ◌^	¿ ¡ ∅ ∅	¡ ¿ ∅ ∅	◌´ ◌` ± ¬	- _ | ∅
KeyQ	q Q ∅ ∅	q Q @ Ω	' " ◌´ ◌¨	q Q / /	a A æ Æ	q Q @ Ω	q Q @ Ω	q Q @ Ω	q Q @ Ω	q Q @ Ω	q Q @ Ω
KeyW	w W ∅ ∅	w W ſ §	, < ∅ ∅	w W ? ?	z Z « <	w W ſ §	w W ſ §	w W ſ §	w W ſ §	w W ſ §	w W ∅ ∅
KeyE	e E ∅ ∅	e E e E	. > ∅ ·	e E ° °	e E € ¢	e E € €	e E € ¢	e E € ¢	e E € ¢	e E € ¢	e E € ∅
KeyR	r R ∅ ∅	r R ¶ ®	p P ∅ ∅	r R ® ®	r R ¶ ®	r R ¶ ®	r R ¶ ®	r R ¶ ®	r R ¶ ®	r R ® ®	r R ¶ ®
KeyT	t T ∅ ∅	t T ŧ Ŧ	y Y ∅ ∅	t T ŧ Ŧ	t T ŧ Ŧ	t T ŧ Ŧ	t T ŧ Ŧ	t T ŧ Ŧ	t T ŧ Ŧ	t T þ Þ	t T ₺ ∅
KeyY	y Y ∅ ∅	y Y ← ¥	f F ∅ ∅	y Y ← ¥	y Y ← ¥	z Z ← ¥	y Y ← ¥	y Y ← ¥	y Y ← ¥	y Y ← ¥	y Y ← ¥
KeyU	u U ∅ ∅	u U ↓ ↑	g G ∅ ∅	u U ↓ ↑	u U ↓ ↑	u U ↓ ↑	u U ↓ ↑	u U ↓ ↑	u U ↓ ↑	u U ↓ ↑	u U û Û
KeyI	i I ∅ ∅	i I → ı	c C ∅ ∅	i I → ı	i I → ı	i I → ı	i I → ı	i I → ı	i I → ı	i I → ı	ı I î Î
KeyO	o O ∅ ∅	o O ø Ø	r R ∅ ∅	o O ø Ø	o O ø Ø	o O ø Ø	o O ø Ø	o O ø Ø	o O ø Ø	o O œ Œ	o O ô Ô
KeyP	p P ∅ ∅	p P þ Þ	l L ∅ ∅	p P þ Þ	p P þ Þ	p P þ Þ	p P þ Þ	p P þ Þ	p P þ Þ	p P þ Þ	p P ∅ ∅
BracketLeft	[ { ∅ ∅	[ { ◌¨ ∅	/ ? ∅ ∅	◌´ ◌` ´ `	◌^ ◌¨ ◌¨ ∅	ü Ü ◌¨ ∅	è é [ {	◌´ ◌¨ ◌¨ ∅	◌` ◌^ [ ∅	å Å ◌¨ ∅	ğ Ğ ◌¨ ∅
BracketRight	] } ∅ ∅	] } ◌~ ∅	= + ∅ ∅	[ { ª ∅	$ £ ¤ ∅	+ * ~ ¯	+ * ] }	+ * ~ ∅	+ * ] ∅	◌¨ ◌^ ◌~ ∅	ü Ü ~ ∅
KeyA	a A ∅ ∅	a A æ Æ	a A ∅ ∅	a A æ Æ	q Q @ Ω	a A æ Æ	a A æ Æ	a A æ Æ	a A æ Æ	a A ª º	a A â Â
KeyS	s S ∅ ∅	s S ß ẞ	o O ∅ ∅	s S ß ẞ	s S ß ẞ	s S ſ ẞ	s S ß ẞ	s S ß ẞ	s S ß ẞ	s S ß ẞ	s S ß ∅
KeyD	d D ∅ ∅	d D ð Ð	e E ∅ ∅	d D ð Ð	d D ð Ð	d D ð Ð	d D ð Ð	d D ð Ð	d D ð Ð	d D ð Ð	d D ∅ ∅
KeyF	f F ∅ ∅	f F đ ª	u U ∅ ∅	f F đ ª	f F đ ª	f F đ ª	f F đ ª	f F đ ª	f F đ ª	f F đ ª	f F ª ∅
KeyG	g G ∅ ∅	g G ŋ Ŋ	i I ∅ ∅	g G ŋ Ŋ	g G ŋ Ŋ	g G ŋ Ŋ	g G ŋ Ŋ	g G ŋ Ŋ	g G ŋ Ŋ	g G ŋ Ŋ	g G ∅ ∅
KeyH	h H ∅ ∅	h H ħ Ħ	d D ∅ ∅	h H ħ Ħ	h H ħ Ħ	h H ħ Ħ	h H ħ Ħ	h H ħ Ħ	h H ħ Ħ	h H ħ Ħ	h H ∅ ∅
KeyJ	j J ∅ ∅	j J ∅ ∅	h H ∅ ∅	j J ∅ ∅	j J ∅ ∅	j J ∅ ∅	j J ∅ ∅	j J ∅ ∅	j J ∅ ∅	j J ∅ ∅	j J ∅ ∅
KeyK	k K ∅ ∅	k K ĸ &	t T ∅ ∅	k K ĸ &	k K ĸ &	k K ĸ &	k K ĸ &	k K ĸ &	k K ĸ &	k K ĸ &	k K ∅ ∅
KeyL	l L ∅ ∅	l L ł Ł	n N ∅ ∅	l L ł Ł	l L ł Ł	l L ł Ł	l L ł Ł	l L ł Ł	l L ł Ł	l L ł Ł	l L ∅ ∅
Semicolon	; : ∅ ∅	; : ◌´ ∅	s S ∅ ∅	ç Ç ◌´ ∅	m M µ º	ö Ö ∅ ∅	ò ç @ ∅	ñ Ñ ~ ∅	ñ Ñ ◌~ ∅	ö Ö ø Ø	ş Ş ´ ◌´
Quote	' " ∅ ∅	' @ ◌^ ∅	- _ ∅ ∅	◌~ ◌^ ~ ^	ù % ◌^ ∅	ä Ä ◌^ ∅	à ° # ∅	{ [ ◌^ {	◌´ ◌¨ { ∅	ä Ä æ Æ	i İ ' ∅
KeyZ	z Z ∅ ∅	z Z « <	; : ∅ ∅	z Z « <	w W ł Ł	y Y » ›	z Z « <	z Z « <	z Z « <	z Z « <	z Z « <
KeyX	x X ∅ ∅	x X » >	q Q ∅ ∅	x X » >	x X » >	x X « ‹	x X » >	x X » >	x X » >	x X » >	x X » >
KeyC	c C ∅ ∅	c C ¢ ©	j J ∅ ∅	c C © ©	c C ¢ ©	c C ¢ ©	c C ¢ ©	c C ¢ ©	c C ¢ ©	c C © ©	c C ¢ ©
KeyV	v V ∅ ∅	v V „ ‚	k K ∅ ∅	v V „ ‚	v V „ ‚	v V „ ‚	v V “ ‘	v V „ ‚	v V „ ‚	v V „ ‚	v V „ ‚
KeyB	b B ∅ ∅	b B “ ‘	x X ∅ ∅	b B “ ‘	b B “ ‘	b B “ ‘	b B ” ’	b B “ ‘	b B “ ‘	b B “ ‘	b B “ ‘
KeyN	n N ∅ ∅	n N ” ’	b B ∅ ∅	n N ” ’	n N ” ’	n N ” ’	n N ñ Ñ	n N ” ’	n N ” ’	n N ” ’	n N ” ’
KeyM	m M ∅ ∅	m M µ º	m M ∅ ∅	m M µ µ	, ? ◌´ ∅	m M µ º	m M µ º	m M µ º	m M µ º	m M µ º	m M µ º
Comma	, < ∅ ∅	, < • ×	w W ∅ ∅	, < • ×	; . • ×	, ; · ×	, ; ◌´ ×	, ; • ×	, ; • ×	, ; ∅ ∅	ö Ö × ∅
Period	. > ∅ ∅	. > · ÷	v V ∅ ∅	. > · ÷	: / · ÷	. : … ÷	. : · ◌¨	. : · ÷	. : · ÷	. : · ∅	ç Ç · ÷
Slash	/ ? ∅ ∅	/ ? ∅ ∅	z Z ∅ ∅	; : ∅ ∅	! § ∅ ∅	- _ – —	- _ ∅ ÷	- _ ∅ ∅	- _ ∅ ∅	- _ ∅ ∅	. : ∅ ∅
IntlRo	∅ ∅ ∅ ∅	∅ ∅ ∅ ∅	∅ ∅ ∅ ∅	/ ? ° ¿	∅ ∅ ∅ ∅	∅ ∅ ∅ ∅	∅ ∅ ∅ ∅	∅ ∅ ∅ ∅	∅ ∅ ∅ ∅	∅ ∅ ∅ ∅	∅ ∅ ∅ ∅
