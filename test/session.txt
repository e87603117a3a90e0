(start)          | "Sidan 1" 0+0 ms
pages 0          | "Fåglar vid sjön" 800+0 ms
previous         | "Fåglar vid sjön" 800+0 ms
notes 0          | "Fåglar vid sjön" 800+0 ms
next             | "Tranorna kommer i mars." 2300+0 ms
next             | "Not 1" 4700+0 ms
next             | "De dansar på stranden." 5200+0 ms
played 9000      | Så långt är inte klippet.
played 1250      | "De dansar på stranden." 5200+1250 ms
follow           | "Vissa år redan i februari." 7800+0 ms
next             | "De dansar på stranden." 5200+1250 ms
next             | "Räkningen" 10500+0 ms
follow           | Här finns ingen notreferens.
rewind 1         | "De dansar på stranden." 5200+2599 ms
rewind 60000     | "Fåglar vid sjön" 800+0 ms
ahead 7010       | "Räkningen" 10500+10 ms
escape           | Här finns inget att lämna.
ahead 3690       | "Gräsand" 14200+0 ms
escape           | "Sångsvan" 15900+0 ms
escape           | "I april flyger de norrut." 17500+0 ms
next             | Boken är slut.
previous-heading | "Räkningen" 10500+0 ms
next-heading     | Det finns ingen sådan rubrik eller sida.
previous-page    | "Fåglar vid sjön" 800+0 ms
next-page        | "Räkningen" 10500+0 ms
page 1           | "Fåglar vid sjön" 800+0 ms
node 20          | "Kricka" 15100+0 ms
node 99          | Det stället finns inte i boken.
