.two-lines { display: grid; gap: .125rem; justify-items: start; padding-block: .375rem }
.topic-title { font: 600 1.0625rem/1.3 var(--font-heading); color: inherit; text-decoration: none; overflow-wrap: anywhere }
.starter, .includes { font-weight: 400; overflow-wrap: anywhere }
.latest { display: flex; align-items: center; gap: .625rem; color: inherit; text-decoration: none }
.latest-author { max-width: 9rem; overflow: hidden; text-overflow: ellipsis; white-space: nowrap }
.topic-title:hover, .latest:hover .latest-author { text-decoration: underline }
.toolbar { justify-content: space-between }
.reading { display: grid; gap: .375rem; justify-items: start; width: 11rem }
a.unread-count { font-size: .8125rem; font-weight: 600; text-decoration: none }

@media (max-width: 40rem) {
  .two-lines { padding-block: 0 }
  .reading { width: 9rem }
}
