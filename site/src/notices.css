/* With no notice it takes no room, but can still hold the focus. */
.notices:not(:has(*)) { position: absolute }

.alert { flex-wrap: wrap; align-items: center }
