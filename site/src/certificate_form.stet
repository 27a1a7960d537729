// The part of a grower's report in which they issue a certificate.
import calls
import icons { Icon }
import router
import ../../src/certificate { Offer, Variety }
import ../../src/certificates
import ./layout { Field }

pub view CertificateForm(batch: Int, variety: Variety, offer: Offer) {
  live decision = calls.deciding_on(variety)

  <section class="certify">
    <hgroup>
      <h2>"A certificate for buyers"</h2>
      <p>
        "It rests on your recent batches, and is valid for 90 days. It ends early if the recent figure falls below its days. "
        <a href="/certificates">"See your certificates"</a>
      </p>
    </hgroup>
    match offer {
      :refused(why) => <p class="alert">"You can't issue one now. {why}"</p>
      :up_to(longest) => <form
        class="card short-form"
        on.submit={
          code = await Server.certificates.issue(batch, @decision.seen, form)
          router.push("/certificates/{code}")
        }
      >
        <div>
          <Field label="Days to certify" name="days" type="number" value="{longest}" required/>
          <small class="muted">
            "At most {longest}, which is the lower of the promise and the recent figure. Choosing fewer leaves room for a weaker batch."
          </small>
        </div>
        <footer>
          <button class="primary"><Icon name={icons.file_badge}/>"Issue a certificate"</button>
        </footer>
      </form>
    }
  </section>
}
