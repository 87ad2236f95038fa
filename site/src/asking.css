.requests li { flex-wrap: nowrap }
.link { height: auto; text-align: start; white-space: normal }

@media print {
  .waiting { display: none }
}
