.next > .fields { max-width: 40rem }
.period { max-width: none; overflow-wrap: anywhere }
